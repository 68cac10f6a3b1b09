package main

import (
	"bytes"
	"encoding/json"
	"fmt"
	"net/http"
	"net/http/httptest"
	"os"
	"path/filepath"
	"regexp"
	"strings"
	"sync/atomic"
	"testing"
	"time"

	"citationpatrol/patrol"
)

// A desk has a bot's files, after six weeks on a site with two forbidden pages and a moved one.
type desk struct {
	bot
	t            *testing.T
	site         string
	links, state string
	day          int
	requests     atomic.Int32
	printed      strings.Builder
}

func newDesk(t *testing.T) *desk {
	folder := t.TempDir()
	d := &desk{t: t, links: filepath.Join(folder, "links"), state: filepath.Join(folder, "state")}
	server := httptest.NewServer(http.HandlerFunc(func(w http.ResponseWriter, r *http.Request) {
		d.requests.Add(1)
		switch r.URL.Path {
		case "/":
			fmt.Fprint(w, "<h1>Welcome</h1>")
		case "/new":
			fmt.Fprint(w, "<p>A story</p>")
		case "/old":
			http.Redirect(w, r, "/new", http.StatusMovedPermanently)
		case "/paid1", "/paid2":
			w.WriteHeader(http.StatusForbidden)
		default:
			w.WriteHeader(http.StatusNotFound)
		}
	}))
	t.Cleanup(server.Close)

	d.site = server.URL
	d.bot = bot{policy: patrol.DefaultPolicy(), transport: newTransport(true), out: &d.printed}
	d.policy.SiteGap = time.Millisecond
	d.now = func() time.Time { return time.Now().Add(time.Duration(d.day) * 24 * time.Hour) }
	d.check(os.WriteFile(d.links, fmt.Appendf(nil, "%[1]s/old\n%[1]s/paid2\n%[1]s/paid1", d.site), 0o644))

	// A block rests the site for longer than a run, so the checks take a few days.
	for d.day = 0; d.day < 42; d.day++ {
		d.output(d.runOnce())
	}
	return d
}

func (d *desk) check(err error) {
	d.t.Helper()
	if err != nil {
		d.t.Fatal(err)
	}
}

func (d *desk) runOnce() error { return d.run(d.t.Context(), d.links, d.state, 30*time.Second) }

// output returns what a command printed, without the server's address.
func (d *desk) output(err error) string {
	d.t.Helper()
	d.check(err)
	defer d.printed.Reset()
	return strings.ReplaceAll(d.printed.String(), d.site, "")
}

func TestTheListIsPrintedWithoutFetchingOrSaving(t *testing.T) {
	d := newDesk(t)
	d.day = 100
	saved, err := os.ReadFile(d.state)
	d.check(err)
	d.requests.Store(0)
	before := d.now()
	printed := d.output(d.list(d.state))

	want := `{"site":"127.0.0.1","reason":"blocked","time":T,"count":2,"questions":[` +
		`{"link":"/paid1","reason":"blocked","asked":T},{"link":"/paid2","reason":"blocked","asked":T}]}
{"site":"127.0.0.1","reason":"unconfirmed-move","time":T,"count":1,"questions":[` +
		`{"link":"/old","reason":"unconfirmed-move","asked":T,"new_url":"/new"}]}
`
	if got := regexp.MustCompile(`"\d{4}-[^"]*Z"`).ReplaceAllString(printed, "T"); got != want {
		t.Errorf("got %s, want %s", got, want)
	}
	var first listedGroup
	d.check(json.NewDecoder(strings.NewReader(printed)).Decode(&first))
	if first.Time.Before(before.Truncate(time.Microsecond)) || first.Time.After(d.now()) {
		t.Errorf("the time is %v, want just after %v", first.Time, before)
	}
	if after, _ := os.ReadFile(d.state); d.requests.Load() != 0 || !bytes.Equal(after, saved) {
		t.Error("it fetched or saved")
	}
}

func TestTheListIsRefusedDuringARun(t *testing.T) {
	d := newDesk(t)
	lock, err := lockState(d.state)
	d.check(err)
	defer lock.Close()
	if err := d.list(d.state); err == nil || d.printed.Len() != 0 {
		t.Errorf("got %v and %q, want only an error", err, d.printed.String())
	}
}
