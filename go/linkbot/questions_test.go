package main

import (
	"bytes"
	"encoding/json"
	"os"
	"regexp"
	"strings"
	"testing"
	"time"
)

func TestTheListIsPrintedWithoutFetchingOrSaving(t *testing.T) {
	d := deskWithQuestions(t)
	d.day = 100
	saved, err := os.ReadFile(d.state)
	d.check(err)
	d.fetches.Store(0)
	before := d.now()
	printed := d.output(d.list(d.state))

	want := `{"site":"127.0.0.1","reason":"blocked","time":T,"count":2,"questions":[` +
		`{"link":"/paid1","reason":"blocked","asked":T},{"link":"/paid2","reason":"blocked","asked":T}]}
{"site":"127.0.0.1","reason":"unconfirmed-move","time":T,"count":1,"questions":[` +
		`{"link":"/old","reason":"unconfirmed-move","asked":T,"new_url":"/new"}]}
`
	if got := regexp.MustCompile(`"\d{4}-[^"]*Z"`).ReplaceAllString(printed, "T"); got != want {
		t.Errorf("got %s, want %s", got, want)
	}
	var first listedGroup
	d.check(json.NewDecoder(strings.NewReader(printed)).Decode(&first))
	if first.Time.Before(before.Truncate(time.Microsecond)) || first.Time.After(d.now()) {
		t.Errorf("the time is %v, want just after %v", first.Time, before)
	}
	if after, _ := os.ReadFile(d.state); d.fetches.Load() != 0 || !bytes.Equal(after, saved) {
		t.Error("it fetched or saved")
	}
}

func TestTheListIsRefusedDuringARun(t *testing.T) {
	d := deskWithQuestions(t)
	lock, err := lockState(d.state)
	d.check(err)
	defer lock.Close()
	if err := d.list(d.state); err == nil || d.printed.Len() != 0 {
		t.Errorf("got %v and %q, want only an error", err, d.printed.String())
	}
}

// giveRulings writes a file of rulings, in which TIME is the list's and SITE is the server.
func (d *desk) giveRulings(lines ...string) {
	var first struct{ Time string }
	d.check(json.NewDecoder(strings.NewReader(d.output(d.list(d.state)))).Decode(&first))
	text := strings.NewReplacer("TIME", first.Time, "SITE", d.site).Replace(strings.Join(lines, "\r\n"))
	d.rulings = d.writeLines(text)
}

func TestRulingsMakeTheRoundTripOnce(t *testing.T) {
	d := deskWithQuestions(t)
	d.giveRulings(
		`{"ruling":"keep","link":"SITE/paid2","time":"TIME"}`,
		`{"ruling":"gone","site":"127.0.0.1","reason":"blocked","time":"TIME"}`,
		`{"ruling":"approve","link":"SITE/old","time":"TIME"}`,
	)
	want := `{"ruling":"keep","link":"/paid2"}
{"ruling":"gone","link":"/paid1"}
{"ruling":"approve","link":"/old","new_url":"/new"}
`
	if got := d.output(d.runOnce()); got != want {
		t.Errorf("got %s, want %s", got, want)
	}
	if got := d.output(d.list(d.state)); got != "" {
		t.Errorf("got %s, want an empty list", got)
	}

	// The file stays in place until the kept link has been asked about again, and after that.
	var later string
	for ; d.day < 500; d.day += 10 {
		later += d.output(d.runOnce())
	}
	if want := `{"action":"ask-a-person","link":"/paid2","reason":"blocked"}` + "\n"; later != want {
		t.Errorf("got %s, want %s", later, want)
	}
}

func TestRulingsAreAppliedBeforeAnyFetch(t *testing.T) {
	d := deskWithQuestions(t)
	d.giveRulings(`{"ruling":"approve","link":"SITE/old","time":"TIME"}`)
	d.day = 100
	d.out = writerFunc(func(line []byte) (int, error) {
		if d.fetches.Load() != 0 {
			t.Errorf("%s came after a fetch", line)
		}
		return d.printed.Write(line)
	})
	d.fetches.Store(0)
	if got := d.output(d.runOnce()); got == "" || d.fetches.Load() == 0 {
		t.Errorf("got %q and %d fetches, want some of each", got, d.fetches.Load())
	}
}

type writerFunc func([]byte) (int, error)

func (write writerFunc) Write(text []byte) (int, error) { return write(text) }

func TestABadRulingIsReportedByItsLineAndSkipped(t *testing.T) {
	d := deskWithQuestions(t)
	d.giveRulings(
		`gone SITE/paid1`,
		``,
		`{"ruling":"delete","link":"SITE/paid1","time":"TIME"}`,
		`{"ruling":"gone","site":"127.0.0.1","reason":"paywall","time":"TIME"}`,
		`{"ruling":"gone","link":"SITE/paid1","time":"9999-01-01T00:00:00Z"}`,
		`{"ruling":"gone","link":"SITE/paid1"}`,
		`{"ruling":"gone","link":"SITE/paid1","time":"TIME"}}`,
		`{"ruling":"approve","link":"SITE/old","new_url":"SITE/other","time":"TIME"}`,
		`{"ruling":"gone","link":"SITE/paid2","time":"TIME"}`,
	)
	logged := captureLog(t)
	if got, want := d.output(d.runOnce()), `{"ruling":"gone","link":"/paid2"}`+"\n"; got != want {
		t.Errorf("got %s, want %s", got, want)
	}
	got := strings.Join(regexp.MustCompile(`line \d+`).FindAllString(logged.String(), -1), ", ")
	if want := "line 1, line 3, line 4, line 5, line 6, line 7, line 8"; got != want {
		t.Errorf("got %s, want %s", logged.String(), want)
	}

	d.rulings += ".missing"
	if d.runOnce() == nil {
		t.Error("a missing file was ignored")
	}
}
