package patrol_test

import (
	"errors"
	"fmt"
	"reflect"
	"runtime"
	"strings"
	"sync"
	"sync/atomic"
	"testing"
	"time"

	"citationpatrol/patrol"
)

const day = 24 * time.Hour

var start = time.Date(2027, 1, 4, 0, 0, 0, 0, time.UTC)

func must[T any](value T, err error) T {
	if err != nil {
		panic(err)
	}
	return value
}

func newPatrol(t *testing.T, links ...string) *patrol.Patrol {
	p := must(patrol.New(patrol.DefaultPolicy()))
	t.Cleanup(p.Close)
	for _, link := range links {
		must(p.Add(link, start))
	}
	return p
}

// run makes each fetch as soon as it may, until the end. What isn't in the web is a 404.
func run(p *patrol.Patrol, web map[string]patrol.Response, end time.Time) (all []patrol.Instruction) {
	for {
		now, ok, err := p.NextFetchTime()
		if !must(ok, err) || !now.Before(end) {
			return all
		}
		fetch := must(p.NextFetch(now))
		response, ok := web[fetch.URL]
		if !ok {
			response = patrol.Answer{Status: 404}
		}
		all = append(all, must(p.Report(fetch.Ticket, response, now))...)
	}
}

func TestEachInstructionReachesGoAcrossARestart(t *testing.T) {
	web := map[string]patrol.Response{
		"https://gone.org/":            patrol.Answer{Status: 200, Fingerprint: 1},
		"https://moved.org/old/caf%E9": patrol.Answer{Status: 301, Location: "/caf\xe9"}, // Not UTF-8.
		"https://moved.org/renamed":    patrol.Answer{Status: 301, Location: "/caf%E9"},
		"https://moved.org/caf%E9":     patrol.Answer{Status: 200, Fingerprint: 2},
		"https://wall.org/page":        patrol.Blocked{},
		"https://zzz.org/page":         patrol.NoAnswer{},
	}
	p := newPatrol(t, "https://gone.org/page", "https://moved.org/old/caf%E9", "https://moved.org/renamed",
		"https://wall.org/page", "https://zzz.org/page")
	got := run(p, web, start.Add(5*day))
	p = must(patrol.Restore(must(p.Save()), patrol.DefaultPolicy(), start.Add(5*day)))
	defer p.Close()
	got = append(got, run(p, web, start.Add(40*day))...)

	for _, instruction := range got {
		for i, seen := range instruction.Seen {
			instruction.Seen[i] = seen.Truncate(day)
		}
	}
	weeks := []time.Time{start, start.Add(7 * day), start.Add(14 * day)}
	want := []patrol.Instruction{
		{Action: patrol.MarkDead, Link: "https://gone.org/page", Seen: weeks},
		{Action: patrol.Update, Link: "https://moved.org/old/caf%E9", NewURL: "https://moved.org/caf%E9", Seen: weeks},
		{
			Action: patrol.AskPerson, Link: "https://moved.org/renamed",
			Reason: patrol.ReasonUnconfirmedMove, NewURL: "https://moved.org/caf%E9",
		},
		{Action: patrol.AskPerson, Link: "https://wall.org/page", Reason: patrol.ReasonBlocked},
		{Action: patrol.AskPerson, Link: "https://zzz.org/page", Reason: patrol.ReasonOutage},
	}
	if !reflect.DeepEqual(got, want) {
		t.Errorf("got %v, want %v", got, want)
	}
	if status := must(p.Status("https://gone.org/page")); status.Standing != patrol.Dead || len(status.Failures) != 3 {
		t.Errorf("got %v, want dead with 3 failures", status)
	}

	web["https://gone.org/page"] = patrol.Answer{Status: 301, Location: "https://moved.org/caf%E9"}
	want = []patrol.Instruction{{
		Action: patrol.AskPerson, Link: "https://gone.org/page",
		Reason: patrol.ReasonRevived, NewURL: "https://moved.org/caf%E9",
	}}
	if got := run(p, web, start.Add(50*day)); !reflect.DeepEqual(got, want) {
		t.Errorf("got %v, want %v", got, want)
	}
}

func TestBadInputIsRefusedAndLosesNothing(t *testing.T) {
	expect := func(want error) func(any, error) {
		return func(_ any, got error) {
			t.Helper()
			if !errors.Is(got, want) {
				t.Errorf("got %v, want %v", got, want)
			}
		}
	}
	p := newPatrol(t, "https://a.org/x")
	fetch := must(p.NextFetch(start))
	expect(patrol.ErrBadPolicy)(patrol.New(patrol.Policy{}))
	expect(patrol.ErrDamagedSnapshot)(patrol.Restore(nil, patrol.DefaultPolicy(), start))
	expect(patrol.ErrBadURL)(p.Add("", start))
	expect(patrol.ErrBadURL)(p.Add("https://a.org/\xff", start))
	expect(patrol.ErrBadURL)(p.Remove("\xff"))
	expect(patrol.ErrBadURL)(p.Status("\xff"))
	expect(patrol.ErrUnknownLink)(p.Status("https://a.org/y"))
	expect(patrol.ErrBadURL)(p.CheckNow("\xff", start))
	expect(patrol.ErrUnknownLink)(p.CheckNow("https://a.org/y", start))
	expect(patrol.ErrBadTime)(p.CheckNow("https://a.org/x", start.AddDate(20_000, 0, 0)))
	expect(patrol.ErrBadTime)(p.NextFetch(start.AddDate(20_000, 0, 0)))
	expect(patrol.ErrBadResponse)(p.Report(fetch.Ticket, nil, start))
	expect(patrol.ErrBadResponse)(p.Report(fetch.Ticket, patrol.Answer{}, start))
	expect(patrol.ErrUnknownTicket)(p.Report(fetch.Ticket+1, patrol.NoAnswer{}, start))

	must(p.Report(fetch.Ticket, patrol.Answer{Status: 429, RetryAfter: time.Hour}, start))
	must(p.Add("https://a.org/y", start))
	if at, _, _ := p.NextFetchTime(); !at.Equal(start.Add(time.Hour)) {
		t.Errorf("the next fetch is at %v, want an hour after %v", at, start)
	}
	if !must(p.Remove("https://a.org/x")) {
		t.Error("the link was lost")
	}
	if links := must(p.Links()); !reflect.DeepEqual(links, []string{"https://a.org/y"}) {
		t.Errorf("the links are %v, want just the second", links)
	}
	p.Close()
	expect(patrol.ErrClosed)(p.Save())
}

func TestManyGoroutinesNeverShareASite(t *testing.T) {
	p := newPatrol(t)
	for i := range 200 {
		must(p.Add(fmt.Sprintf("https://site%d.org/page%d", i%5, i), start))
	}

	var open sync.Map
	var hours, fetches atomic.Int64
	var workers sync.WaitGroup
	now := func() time.Time { return start.Add(time.Duration(hours.Add(1)) * time.Hour) }
	for range 16 {
		workers.Add(1)
		go func() {
			defer workers.Done()
			for range 1000 {
				fetch := must(p.NextFetch(now()))
				if fetch == nil {
					runtime.Gosched()
					continue
				}
				if _, wasOpen := open.LoadOrStore(fetch.Site, true); wasOpen {
					t.Errorf("%s has two fetches open", fetch.Site)
				}
				runtime.Gosched()
				answer := patrol.Answer{Status: 200}
				if n := fetches.Add(1); n%2 == 0 {
					answer = patrol.Answer{Status: 302, Location: fmt.Sprintf("//www.site%d.org/a/b", n%5)}
				}
				open.Delete(fetch.Site)
				must(p.Report(fetch.Ticket, answer, now()))
			}
		}()
	}
	workers.Wait()
	if fetches.Load() < 200 {
		t.Errorf("only %d fetches were made", fetches.Load())
	}
}

func TestASectionsErrorPageGoesToAPerson(t *testing.T) {
	const link = "https://a.org/story/1"
	p := newPatrol(t, link)
	var got []patrol.Instruction
	for now := start; now.Before(start.Add(40 * day)); now, _, _ = p.NextFetchTime() {
		fetch := must(p.NextFetch(now))
		answer := patrol.Answer{Status: 404}
		if strings.HasPrefix(fetch.URL, "https://a.org/story/") {
			answer.Status = 200
		}
		got = append(got, must(p.Report(fetch.Ticket, answer, now))...)
	}
	want := []patrol.Instruction{{Action: patrol.AskPerson, Link: link, Reason: "section-error"}}
	if !reflect.DeepEqual(got, want) {
		t.Errorf("got %v, want %v", got, want)
	}
}
