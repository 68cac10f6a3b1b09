package patrol_test

import (
	"fmt"
	"strings"
	"testing"
	"time"

	"citationpatrol/patrol"
)

// A tenth of the links are on one large site, and the rest are spread over 100,000 small ones.
func TestAMillionLinks(t *testing.T) {
	const count = 1_000_000
	began := time.Now()
	lap := func(what string) {
		t.Logf("%s in %v", what, time.Since(began).Round(time.Millisecond))
		began = time.Now()
	}

	p := newPatrol(t)
	for i := range count {
		site := i % 100_000
		if i < count/10 {
			site = 0
		}
		must(p.Add(fmt.Sprintf("https://www.site%d.org/news/2019/a-story-with-a-title-%d", site, i), start))
	}
	lap("added")

	pages := 0
	for {
		now, _, _ := p.NextFetchTime()
		if now.Sub(start) >= 30*day {
			break
		}
		fetch := must(p.NextFetch(now))
		answer := patrol.Answer{Status: 404}
		if strings.Contains(fetch.URL, "/news/2019/") {
			answer.Status = 200
			pages++
		}
		must(p.Report(fetch.Ticket, answer, now))
	}
	lap("checked")
	if pages != count {
		t.Errorf("%d pages were fetched in a month, want each once", pages)
	}

	snapshot := must(p.Save())
	p.Close()
	lap(fmt.Sprintf("saved %d MB", len(snapshot)>>20))
	p = must(patrol.Restore(snapshot, patrol.DefaultPolicy(), start))
	defer p.Close()
	lap("restored")
	if got := len(must(p.Links())); got != count {
		t.Errorf("%d links were restored", got)
	}
}
