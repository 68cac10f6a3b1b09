package main

import (
	"fmt"
	"net/http"
	"slices"
	"sync/atomic"
	"testing"
	"time"
)

func TestWeeklyRunsAgainstARealServer(t *testing.T) {
	var open atomic.Int32
	d := newDesk(t, func(w http.ResponseWriter, r *http.Request) {
		if open.Add(1) > 1 {
			t.Error("the site has two fetches open")
		}
		defer open.Add(-1)
		time.Sleep(time.Millisecond)
		switch r.URL.Path {
		case "/":
			fmt.Fprint(w, "<h1>Welcome</h1>")
		case "/alive", "/new":
			fmt.Fprint(w, "<p>A story</p>")
		case "/old", "/new.php":
			http.Redirect(w, r, "/new", http.StatusMovedPermanently)
		case "/retired":
			http.Redirect(w, r, "/", http.StatusMovedPermanently)
		case "/gone", "/uncited":
			w.WriteHeader(http.StatusGone)
		default:
			fmt.Fprintf(w, "<p>Sorry, %s wasn't found at %d.</p>", r.URL.Path, time.Now().UnixNano())
		}
	})

	paths := []string{"/alive", "/old", "/new.php", "/retired", "/gone", "/soft"}
	d.cite(append(paths, "/uncited")...)
	got := d.runUntil(1, weekly)
	d.cite(paths...)
	got = append(got, d.runUntil(42, weekly)...)
	slices.Sort(got)
	d.expect(got,
		"day 16: ask-a-person /old /new unconfirmed-move",
		"day 16: mark-dead /gone",
		"day 16: mark-dead /soft",
		"day 16: update /new.php /new",
		"day 32: ask-a-person /retired home-redirect",
	)
}

// Each site rests for a gap after a restore, so a run that's no longer could never visit one.
func TestARunThatIsTooShortToFetchIsRefused(t *testing.T) {
	d := newDesk(t, newspaper)
	d.policy.SiteGap = 15 * time.Minute
	for minutes, isRefused := range map[time.Duration]bool{-1: true, 10: true, 15: true, 16: false} {
		d.limit = minutes * time.Minute
		if err := d.runOnce(); (err != nil) != isRefused {
			t.Errorf("for %d minutes: got %v", minutes, err)
		}
	}
}

func TestALinkThatIsLeftOutOfOneRunLosesItsEvidence(t *testing.T) {
	d := newDesk(t, newspaper, "/story/3")
	d.expect(d.runUntil(10, daily))
	d.cite()
	d.expect(d.runUntil(11, daily))
	d.cite("/story/3")
	d.expect(d.runUntil(40, daily), "day 25: mark-dead /story/3")
}
