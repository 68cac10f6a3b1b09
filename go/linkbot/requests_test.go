package main

import (
	"fmt"
	"net/http"
	"path/filepath"
	"strings"
	"testing"
	"time"
)

func TestARequestedLinkIsCheckedFirstInAShortRun(t *testing.T) {
	paths := make(chan string, 1000)
	d := newDesk(t, func(w http.ResponseWriter, r *http.Request) {
		paths <- r.URL.Path
		if strings.Contains(r.URL.Path, "link-patrol-probe") {
			w.WriteHeader(http.StatusNotFound)
		} else {
			fmt.Fprint(w, "<p>A story</p>")
		}
	})
	var stories []string
	for i := range 200 {
		stories = append(stories, fmt.Sprintf("/story/%03d", i))
	}
	d.cite(stories...)
	last := d.site + stories[199]
	logged := captureLog(t)
	d.policy.SiteGap, d.limit = 100*time.Millisecond, 2*time.Second
	d.checks = d.writeLines(last, "", d.site+"/uncited", last)

	if got, want := d.output(d.runOnce()), `{"link":"/story/199","checked":true,"standing":"alive"}`+"\n"; got != want {
		t.Fatalf("got %s, want %s", got, want)
	}
	if first := <-paths; first != "/story/199" || len(paths) > 20 {
		t.Errorf("the first fetch was for %s, and %d followed", first, len(paths))
	}
	if got := logged.String(); strings.Count(got, "\n") != 1 || !strings.Contains(got, "line 3 of") {
		t.Errorf("logged %q, want just line 3", got)
	}
}

func TestARequestThatIsStillWaitingIsKeptForTheNextRun(t *testing.T) {
	d := deskWithQuestions(t)
	logged := captureLog(t)
	paid1, paid2 := d.site+"/paid1", d.site+"/paid2"
	d.rulings = d.writeLines(fmt.Sprintf(`{"ruling":"keep","link":%q,"time":%q}`, paid2, d.now().Format(time.RFC3339)))
	d.checks = d.writeLines(" "+paid2+"\r", "\xff", paid1)

	// The first block rests the site for longer than the run.
	want := `{"ruling":"keep","link":"/paid2"}
{"link":"/paid2","checked":true,"standing":"kept"}
{"link":"/paid1","checked":false,"standing":"referred"}
`
	if got := d.output(d.runOnce()); got != want || !strings.Contains(logged.String(), "line 2 of") {
		t.Errorf("got %s and logged %q, want %s", got, logged, want)
	}

	d.day++
	want = `{"link":"/paid2","checked":false,"standing":"kept"}
{"link":"/paid1","checked":true,"standing":"referred"}
`
	if got := d.output(d.runOnce()); got != want {
		t.Errorf("got %s, want %s", got, want)
	}
}

func TestAMissingFileOfChecksStopsTheRun(t *testing.T) {
	d := deskWithQuestions(t)
	d.day = 100
	d.checks = filepath.Join(t.TempDir(), "missing")
	d.fetches.Store(0)
	if err := d.runOnce(); err == nil || d.fetches.Load() != 0 {
		t.Errorf("got %v after %d fetches", err, d.fetches.Load())
	}
}
