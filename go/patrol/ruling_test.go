package patrol_test

import (
	"bytes"
	"errors"
	"fmt"
	"os"
	"reflect"
	"sync"
	"sync/atomic"
	"testing"
	"time"

	"citationpatrol/patrol"
)

const (
	paid1, paid2 = "https://a.org/paid/1", "https://a.org/paid/2"
	story, flood = "https://a.org/story/8", "https://a.org/2020/big-flood"
)

var day40 = start.Add(40 * day)

func patrolWithQuestions(t *testing.T) *patrol.Patrol {
	p := newPatrol(t, story, paid2, paid1)
	run(p, map[string]patrol.Response{
		"https://a.org/": patrol.Answer{Status: 200},
		paid1:            patrol.Blocked{},
		paid2:            patrol.Blocked{},
		story:            patrol.Answer{Status: 301, Location: flood},
		flood:            patrol.Answer{Status: 200, Fingerprint: 8},
	}, day40)
	return p
}

func TestTheListReachesGo(t *testing.T) {
	got := must(patrolWithQuestions(t).Questions())
	for _, group := range got {
		for i, question := range group.Questions {
			group.Questions[i].Asked = question.Asked.Truncate(day)
		}
	}
	want := []patrol.Group{
		{Site: "a.org", Reason: "blocked", Questions: []patrol.Question{
			{Link: paid1, Reason: "blocked", Asked: start.Add(35 * day)},
			{Link: paid2, Reason: "blocked", Asked: start.Add(35 * day)},
		}},
		{Site: "a.org", Reason: "unconfirmed-move", Questions: []patrol.Question{
			{Link: story, Reason: "unconfirmed-move", Asked: start.Add(14 * day), NewURL: flood},
		}},
	}
	if !reflect.DeepEqual(got, want) {
		t.Errorf("got %v, want %v", got, want)
	}
}

func TestAnUnrecordedQuestionHasNoTime(t *testing.T) {
	p := must(patrol.Restore(must(os.ReadFile("../../tests/day-40.snapshot")), patrol.DefaultPolicy(), start))
	defer p.Close()
	want := patrol.Question{Link: "https://news.example/paid/1", Reason: "unrecorded"}
	if got := must(p.Questions())[0].Questions[0]; got != want {
		t.Errorf("got %v, want %v", got, want)
	}
}

func TestEachRulingReachesThePatrol(t *testing.T) {
	p := patrolWithQuestions(t)
	for _, step := range []struct {
		ruling   patrol.Ruling
		want     patrol.Settled
		standing patrol.Standing
	}{
		{patrol.Ruling{Choice: "keep", Link: paid1}, patrol.Settled{Choice: "keep", Link: paid1}, "kept"},
		{patrol.Ruling{Choice: "gone", Site: "a.org", Reason: "blocked"}, patrol.Settled{Choice: "gone", Link: paid2}, "retired"},
		{patrol.Ruling{Choice: "approve", Link: story}, patrol.Settled{Choice: "approve", Link: story, NewURL: flood}, "moved"},
	} {
		step.ruling.Time = day40
		if got := must(p.Rule(step.ruling, day40)); len(got) != 1 || got[0] != step.want {
			t.Errorf("got %v, want %v", got, step.want)
		}
		if got := must(p.Status(step.want.Link)).Standing; got != step.standing {
			t.Errorf("%s is %s, want %s", step.want.Link, got, step.standing)
		}
	}
}

func TestABadRulingIsRefusedAndChangesNothing(t *testing.T) {
	p := patrolWithQuestions(t)
	before := must(p.Save())
	for _, ruling := range []patrol.Ruling{
		{Choice: "delete", Link: paid1, Time: day40},
		{Link: paid1, Time: day40},
		{Choice: patrol.Gone, Site: "a.org", Reason: "paywall", Time: day40},
		{Choice: patrol.Gone, Site: "a.org", Time: day40},
		{Choice: patrol.Gone, Reason: "blocked", Time: day40},
		{Choice: patrol.Gone, Link: paid1, Reason: "outage", Time: day40},
		{Choice: patrol.Gone, Link: paid1, Site: "a.org", Reason: "blocked", Time: day40},
		{Choice: patrol.Gone, Link: "\xff", Time: day40},
		{Choice: patrol.Gone, Link: paid1},
		{Choice: patrol.Gone, Link: paid1, Time: day40.Add(time.Microsecond)},
	} {
		if _, err := p.Rule(ruling, day40); !errors.Is(err, patrol.ErrBadRuling) {
			t.Errorf("%v: got %v", ruling, err)
		}
	}
	if !bytes.Equal(must(p.Save()), before) {
		t.Error("the patrol has changed")
	}
}

func TestRulingsAtTheSameTimeSettleEachQuestionOnce(t *testing.T) {
	const links = 200
	p := newPatrol(t)
	for i := range links {
		must(p.Add(fmt.Sprintf("https://site%d.org/page%d", i%5, i), start))
	}

	// Each worker lists, rules and fetches, so questions are asked while others are being settled.
	var hours, asked, settled atomic.Int64
	var workers sync.WaitGroup
	now := func() time.Time { return start.Add(time.Duration(hours.Add(1)) * time.Hour) }
	ruleOnAll := func() {
		seen := now()
		for _, group := range must(p.Questions()) {
			ruling := patrol.Ruling{Choice: patrol.Gone, Site: group.Site, Reason: group.Reason, Time: seen}
			settled.Add(int64(len(must(p.Rule(ruling, now())))))
		}
	}
	for range 8 {
		workers.Add(1)
		go func() {
			defer workers.Done()
			for tries := 0; asked.Load() < links && tries < 20_000; tries++ {
				if fetch := must(p.NextFetch(now())); fetch != nil {
					asked.Add(int64(len(must(p.Report(fetch.Ticket, patrol.Blocked{}, now())))))
				}
				ruleOnAll()
			}
		}()
	}
	workers.Wait()
	ruleOnAll()
	if asked.Load() != links || settled.Load() != links {
		t.Errorf("%d were asked and %d settled, want %d", asked.Load(), settled.Load(), links)
	}
}
