package main

import (
	"fmt"
	"log"
	"net/http"
	"net/http/httptest"
	"os"
	"path/filepath"
	"strings"
	"testing"
	"time"

	"citationpatrol/patrol"
)

func writeLines(t *testing.T, lines ...string) string {
	path := filepath.Join(t.TempDir(), "lines")
	if err := os.WriteFile(path, []byte(strings.Join(lines, "\n")), 0o644); err != nil {
		t.Fatal(err)
	}
	return path
}

func captureLog(t *testing.T) *strings.Builder {
	var logged strings.Builder
	log.SetOutput(&logged)
	t.Cleanup(func() { log.SetOutput(os.Stderr) })
	return &logged
}

func TestARequestedLinkIsCheckedFirstInAShortRun(t *testing.T) {
	paths := make(chan string, 1000)
	server := httptest.NewServer(http.HandlerFunc(func(w http.ResponseWriter, r *http.Request) {
		paths <- r.URL.Path
		if strings.Contains(r.URL.Path, "link-patrol-probe") {
			w.WriteHeader(http.StatusNotFound)
		} else {
			fmt.Fprint(w, "<p>A story</p>")
		}
	}))
	defer server.Close()

	var links []string
	for i := range 200 {
		links = append(links, fmt.Sprintf("%s/story/%03d", server.URL, i))
	}
	last := links[199]
	var out strings.Builder
	logged := captureLog(t)
	b := bot{policy: patrol.DefaultPolicy(), transport: newTransport(true), now: time.Now, out: &out}
	b.policy.SiteGap = 100 * time.Millisecond
	b.checks = writeLines(t, last, "", server.URL+"/uncited", last)
	if err := b.run(t.Context(), writeLines(t, links...), filepath.Join(t.TempDir(), "state"), 2*time.Second); err != nil {
		t.Fatal(err)
	}

	if want := fmt.Sprintf(`{"link":%q,"checked":true,"standing":"alive"}`+"\n", last); out.String() != want {
		t.Fatalf("got %s, want %s", out.String(), want)
	}
	if first := <-paths; first != "/story/199" || len(paths) > 20 {
		t.Errorf("the first request was for %s, and %d followed", first, len(paths))
	}
	if got := logged.String(); strings.Count(got, "\n") != 1 || !strings.Contains(got, "line 3 of") {
		t.Errorf("logged %q, want just line 3", got)
	}
}

func TestARequestThatIsStillWaitingIsKeptForTheNextRun(t *testing.T) {
	d := newDesk(t)
	logged := captureLog(t)
	paid1, paid2 := d.site+"/paid1", d.site+"/paid2"
	d.rulings = writeLines(t, fmt.Sprintf(`{"ruling":"keep","link":%q,"time":%q}`, paid2, d.now().Format(time.RFC3339)))
	d.checks = writeLines(t, " "+paid2+"\r", "\xff", paid1)

	// The first block rests the site for longer than the run.
	want := `{"ruling":"keep","link":"/paid2"}
{"link":"/paid2","checked":true,"standing":"kept"}
{"link":"/paid1","checked":false,"standing":"referred"}
`
	if got := d.output(d.runOnce()); got != want || !strings.Contains(logged.String(), "line 2 of") {
		t.Errorf("got %s and logged %q, want %s", got, logged, want)
	}

	d.day++
	want = `{"link":"/paid2","checked":false,"standing":"kept"}
{"link":"/paid1","checked":true,"standing":"referred"}
`
	if got := d.output(d.runOnce()); got != want {
		t.Errorf("got %s, want %s", got, want)
	}
}

func TestAMissingFileOfChecksStopsTheRun(t *testing.T) {
	d := newDesk(t)
	d.day = 100
	d.checks = filepath.Join(t.TempDir(), "missing")
	d.requests.Store(0)
	if err := d.runOnce(); err == nil || d.requests.Load() != 0 {
		t.Errorf("got %v after %d requests", err, d.requests.Load())
	}
}
