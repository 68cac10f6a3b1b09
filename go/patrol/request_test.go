package patrol_test

import (
	"fmt"
	"sync"
	"sync/atomic"
	"testing"
	"time"

	"citationpatrol/patrol"
)

func TestRequestsKeepTheirOrderAcrossARestart(t *testing.T) {
	const a, b, c = "https://a.example/x", "https://b.example/x", "https://c.example/x"
	p := newPatrol(t, a, b, c)
	for i, link := range []string{c, a, b, c} {
		if isNew := must(p.CheckNow(link, start)); isNew != (i < 3) {
			t.Errorf("request %d gave %v", i, isNew)
		}
	}
	p = must(patrol.Restore(must(p.Save()), patrol.DefaultPolicy(), start))
	defer p.Close()

	now := start.Add(time.Minute)
	for _, link := range []string{c, a, b} {
		fetch := must(p.NextFetch(now))
		if fetch.URL != link || !must(p.Status(link)).Requested {
			t.Errorf("got %s, want %s with its request showing", fetch.URL, link)
		}
		must(p.Report(fetch.Ticket, patrol.Blocked{}, now))
		if must(p.Status(link)).Requested {
			t.Errorf("%s is still requested after its check", link)
		}
	}
}

func TestEachRequestGetsOneCheckAmongManyGoroutines(t *testing.T) {
	p := newPatrol(t)
	link := func(i int) string { return fmt.Sprintf("https://site%d.org/", i%20) }
	for i := range 20 {
		must(p.Add(link(i), start.Add(30*day)))
	}

	// A cited home page takes one fetch to check.
	var seconds, requests, checks atomic.Int64
	now := func() time.Time { return start.Add(time.Duration(seconds.Add(1)) * time.Second) }
	checkOne := func() bool {
		fetch := must(p.NextFetch(now()))
		if fetch != nil {
			checks.Add(1)
			must(p.Report(fetch.Ticket, patrol.Answer{Status: 200}, now()))
		}
		return fetch != nil
	}
	var workers sync.WaitGroup
	for worker := range 16 {
		workers.Add(1)
		go func() {
			defer workers.Done()
			for i := range 500 {
				if must(p.CheckNow(link(worker+i), now())) {
					requests.Add(1)
				}
				checkOne()
			}
		}()
	}
	workers.Wait()
	for seconds.Add(60); checkOne(); {
	}
	if requests.Load() < 20 || checks.Load() != requests.Load() {
		t.Errorf("%d requests led to %d checks", requests.Load(), checks.Load())
	}
}
