package patrol_test

import (
	"fmt"
	"time"

	"citationpatrol/patrol"
)

// A page is gone from a site whose home page works. Errors are ignored here for brevity.
func Example() {
	p, _ := patrol.New(patrol.DefaultPolicy())
	defer p.Close()
	now := time.Date(2027, 1, 4, 12, 0, 0, 0, time.UTC)
	p.Add("https://example.org/report", now)

	for range 6 {
		now, _, _ = p.NextFetchTime() // A real bot would sleep until then.
		fetch, _ := p.NextFetch(now)
		answer := patrol.Answer{Status: 404}
		if fetch.URL == "https://example.org/" {
			answer = patrol.Answer{Status: 200, Fingerprint: 42}
		}
		instructions, _ := p.Report(fetch.Ticket, answer, now)
		for _, todo := range instructions {
			fmt.Println(now.Format(time.DateOnly), todo.Action, todo.Link)
		}
	}
	// Output: 2027-01-18 mark-dead https://example.org/report
}
