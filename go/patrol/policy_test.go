package patrol_test

import (
	"cmp"
	"fmt"
	"slices"
	"strings"
	"testing"
	"time"

	"citationpatrol/patrol"
)

// Each number differs from the others and from its default, so none can stand in for another.
func TestEachNumberOfThePolicyReachesTheLibrary(t *testing.T) {
	const working, gone, paid = "https://a.example/story/1", "https://b.example/gone", "https://c.example/paid/1"
	statuses := map[string]int{
		working: 200, paid: 403, "https://a.example/": 200, "https://b.example/": 200, "https://c.example/": 200,
	}
	for requiredDays, markedOn := range map[int]int{4: 10, 7: 12} {
		p := must(patrol.New(patrol.Policy{
			SiteGap: time.Minute, RequiredDays: requiredDays, EvidenceSpan: 10 * day,
			RetryInterval: 2 * day, RecheckInterval: 20 * day, Patience: 9 * day,
		}))
		defer p.Close()
		for _, link := range []string{working, gone, paid} {
			must(p.Add(link, start))
		}

		var visits []time.Time
		var checkedOn []int
		var given []string
		for now := start; now.Sub(start) < 50*day; now, _, _ = p.NextFetchTime() {
			fetch, today := must(p.NextFetch(now)), int(now.Sub(start)/day)
			if fetch.Site == "a.example" {
				visits = append(visits, now)
			}
			if fetch.URL == working {
				checkedOn = append(checkedOn, today)
			}
			answer := patrol.Answer{Status: cmp.Or(statuses[fetch.URL], 404)}
			for _, i := range must(p.Report(fetch.Ticket, answer, now)) {
				given = append(given, strings.TrimSpace(fmt.Sprintf("day %d: %s %s %s", today, i.Action, i.Link, i.Reason)))
			}
		}

		if gap := visits[1].Sub(visits[0]); gap != time.Minute || !slices.Equal(checkedOn, []int{0, 20, 40}) {
			t.Errorf("the first gap was %v, and the working link was fetched on days %v", gap, checkedOn)
		}
		slices.Sort(given)
		want := []string{"day 10: ask-a-person " + paid + " blocked", fmt.Sprintf("day %d: mark-dead %s", markedOn, gone)}
		if !slices.Equal(given, want) {
			t.Errorf("got %q, want %q", given, want)
		}
	}
}
