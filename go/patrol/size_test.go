package patrol_test

import (
	"fmt"
	"strings"
	"testing"
	"time"

	"citationpatrol/patrol"
)

const count = 1_000_000

// stopwatch returns a function that logs how long each stage took.
func stopwatch(t *testing.T) func(string) {
	began := time.Now()
	return func(what string) {
		t.Logf("%s in %v", what, time.Since(began).Round(time.Millisecond))
		began = time.Now()
	}
}

// A tenth of the links are on one large site, and the rest are spread over 100,000 small ones.
func millionLinks(t *testing.T) *patrol.Patrol {
	p := newPatrol(t)
	for i := range count {
		site := i % 100_000
		if i < count/10 {
			site = 0
		}
		must(p.Add(fmt.Sprintf("https://www.site%d.org/news/2019/a-story-with-a-title-%d", site, i), start))
	}
	return p
}

func TestAMillionLinks(t *testing.T) {
	t.Parallel()
	lap := stopwatch(t)
	p := millionLinks(t)
	lap("added")

	pages := 0
	for {
		now, _, _ := p.NextFetchTime()
		if now.Sub(start) >= 30*day {
			break
		}
		fetch := must(p.NextFetch(now))
		answer := patrol.Answer{Status: 404}
		if strings.Contains(fetch.URL, "/news/2019/") {
			answer.Status = 200
			pages++
		}
		must(p.Report(fetch.Ticket, answer, now))
	}
	lap("checked")
	if pages != count {
		t.Errorf("%d pages were fetched in a month, want each once", pages)
	}

	snapshot := must(p.Save())
	p.Close()
	lap(fmt.Sprintf("saved %d MB", len(snapshot)>>20))
	p = must(patrol.Restore(snapshot, patrol.DefaultPolicy(), start))
	defer p.Close()
	lap("restored")
	if got := len(must(p.Links())); got != count {
		t.Errorf("%d links were restored", got)
	}
}

// Every site throttles the bot, and then has a ruling of its own.
func TestAMillionQuestions(t *testing.T) {
	t.Parallel()
	lap := stopwatch(t)
	p := millionLinks(t)

	// A dozen refusals over a month send all of a site's links to a person.
	for round := range 12 {
		now := start.Add(time.Duration(round) * 3 * day)
		for fetch := must(p.NextFetch(now)); fetch != nil; fetch = must(p.NextFetch(now)) {
			must(p.Report(fetch.Ticket, patrol.Answer{Status: 429}, now))
		}
	}
	lap("asked")

	now := start.Add(100 * day)
	snapshot := must(p.Save())
	p.Close()
	lap(fmt.Sprintf("saved %d MB", len(snapshot)>>20))
	p = must(patrol.Restore(snapshot, patrol.DefaultPolicy(), now))
	defer p.Close()
	lap("restored")

	groups := must(p.Questions())
	lap("listed")
	settled := 0
	for _, group := range groups {
		settled += len(must(p.Rule(patrol.Ruling{Choice: patrol.Keep, Site: group.Site, Reason: group.Reason, Time: now}, now)))
	}
	lap("ruled")
	if left := must(p.Questions()); settled != count || len(left) != 0 {
		t.Errorf("%d questions were settled, and %d groups are left", settled, len(left))
	}
}

// Most of the earlier requests are at sites that are resting, so those mustn't be searched for each fetch.
func TestAMillionRequests(t *testing.T) {
	t.Parallel()
	lap := stopwatch(t)
	p := millionLinks(t)
	links := must(p.Links())
	for _, link := range links {
		must(p.CheckNow(link, start))
	}
	lap("added and asked for")

	fetches := 0
	for now := start; now.Sub(start) < 30*day; now, _, _ = p.NextFetchTime() {
		fetch := must(p.NextFetch(now))
		answer := patrol.Answer{Status: 404}
		if strings.Contains(fetch.URL, "/news/2019/") {
			answer.Status = 200
			fetches++
		}
		must(p.Report(fetch.Ticket, answer, now))
	}
	lap("checked")
	if last := must(p.Status(links[count-1])); fetches != count || last.Requested {
		t.Errorf("%d pages were fetched, and the last is %v", fetches, last)
	}
}
