package main

import (
	"encoding/json"
	"fmt"
	"log"
	"net/http"
	"net/http/httptest"
	"os"
	"path/filepath"
	"slices"
	"strings"
	"sync/atomic"
	"testing"
	"time"

	"citationpatrol/patrol"
)

// A desk has a bot, its files and a real local server, and can run the bot on any day.
type desk struct {
	bot
	t            *testing.T
	site         string
	links, state string
	day          int
	limit        time.Duration // How long a run may go on. A block rests the site for longer than this.
	fetches      atomic.Int32
	printed      strings.Builder
}

func newDesk(t *testing.T, serve http.HandlerFunc, paths ...string) *desk {
	d := &desk{t: t, state: filepath.Join(t.TempDir(), "state"), limit: 30 * time.Second}
	server := httptest.NewServer(http.HandlerFunc(func(w http.ResponseWriter, r *http.Request) {
		d.fetches.Add(1)
		serve(w, r)
	}))
	t.Cleanup(server.Close)

	d.site = server.URL
	d.bot = bot{policy: patrol.DefaultPolicy(), transport: newTransport(true), out: &d.printed}
	d.policy.SiteGap = time.Millisecond
	d.now = func() time.Time { return time.Now().Add(time.Duration(d.day) * 24 * time.Hour) }
	d.cite(paths...)
	return d
}

// cite makes these paths on the server the bot's links.
func (d *desk) cite(paths ...string) {
	var links []string
	for _, path := range paths {
		links = append(links, d.site+path)
	}
	d.links = d.writeLines(links...)
}

// writeLines returns the path of a new file.
func (d *desk) writeLines(lines ...string) string {
	path := filepath.Join(d.t.TempDir(), "lines")
	d.check(os.WriteFile(path, []byte(strings.Join(lines, "\n")), 0o644))
	return path
}

func (d *desk) check(err error) {
	d.t.Helper()
	if err != nil {
		d.t.Fatal(err)
	}
}

func (d *desk) runOnce() error { return d.run(d.t.Context(), d.links, d.state, d.limit) }

// output returns what a command printed, without the server's address.
func (d *desk) output(err error) string {
	d.t.Helper()
	d.check(err)
	defer d.printed.Reset()
	return strings.ReplaceAll(d.printed.String(), d.site, "")
}

// The days from one run to the next. A weekly run is a day late, so each weekly check is due in it.
const daily, weekly = 1, 8

// runUntil runs the bot until just before a day, and describes each instruction that it prints.
func (d *desk) runUntil(end, interval int) (given []string) {
	d.t.Helper()
	for ; d.day < end; d.day += interval {
		for line := range strings.Lines(d.output(d.runOnce())) {
			var i patrol.Instruction
			d.check(json.Unmarshal([]byte(line), &i))
			described := fmt.Sprintf("day %d: %s %s %s %s", d.day, i.Action, i.Link, i.NewURL, i.Reason)
			given = append(given, strings.Join(strings.Fields(described), " "))
		}
	}
	return given
}

func (d *desk) expect(got []string, want ...string) {
	d.t.Helper()
	if !slices.Equal(got, want) {
		d.t.Errorf("got %q, want %q", got, want)
	}
}

func must[T any](value T, err error) T {
	if err != nil {
		panic(err)
	}
	return value
}

func captureLog(t *testing.T) *strings.Builder {
	var logged strings.Builder
	log.SetOutput(&logged)
	t.Cleanup(func() { log.SetOutput(os.Stderr) })
	return &logged
}

// newspaper serves a home page, two stories, a moved one and two forbidden ones.
func newspaper(w http.ResponseWriter, r *http.Request) {
	switch r.URL.Path {
	case "/":
		fmt.Fprint(w, "<h1>Welcome</h1>")
	case "/story/1", "/new":
		fmt.Fprint(w, "<p>A flood</p>")
	case "/story/2":
		fmt.Fprint(w, "<p>A fire</p>")
	case "/old":
		http.Redirect(w, r, "/new", http.StatusMovedPermanently)
	case "/paid1", "/paid2":
		w.WriteHeader(http.StatusForbidden)
	default:
		w.WriteHeader(http.StatusNotFound)
	}
}

// deskWithQuestions has run for six weeks, and asked about the forbidden pages and the moved one.
func deskWithQuestions(t *testing.T) *desk {
	d := newDesk(t, newspaper, "/old", "/paid2", "/paid1")
	d.runUntil(42, daily)
	return d
}
