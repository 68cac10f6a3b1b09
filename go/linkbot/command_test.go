package main

import (
	"bytes"
	"net/http"
	"os"
	"os/exec"
	"strings"
	"sync/atomic"
	"testing"
)

const asCommand = "LINKBOT_TEST_AS_COMMAND"

func TestMain(m *testing.M) {
	if os.Getenv(asCommand) != "" {
		main()
	} else {
		m.Run()
	}
}

// command runs linkbot on the desk's files in a process of its own, which has an exit code.
func (d *desk) command(args ...string) (stdout, stderr string, code int) {
	d.t.Helper()
	usual := []string{"-links", d.links, "-state", d.state, "-allow-private", "-gap", "1ms"}
	command := exec.CommandContext(d.t.Context(), os.Args[0], append(usual, args...)...)
	command.Env = append(os.Environ(), asCommand+"=1")
	var logged strings.Builder
	command.Stdout, command.Stderr = &d.printed, &logged
	if err := command.Run(); command.ProcessState == nil {
		d.t.Fatal(err)
	}
	return d.output(nil), logged.String(), command.ProcessState.ExitCode()
}

func TestAnUntidyFileOfLinksIsRead(t *testing.T) {
	var visits atomic.Int32
	d := newDesk(t, func(w http.ResponseWriter, r *http.Request) {
		if r.URL.Path == "/story/1" {
			visits.Add(1)
		}
		newspaper(w, r)
	})
	link := d.site + "/story/1"
	d.links = d.writeLines("  " + link + " \r\n\r\nftp://news.example/file\r\n" + link)

	stdout, stderr, code := d.command("-check", d.writeLines(link))
	if want := `{"link":"/story/1","checked":true,"standing":"alive"}` + "\n"; stdout != want || visits.Load() != 1 {
		t.Errorf("got %s after %d visits, want %s after one", stdout, visits.Load(), want)
	}
	if strings.Count(stderr, "\n") != 1 || !strings.Contains(stderr, `"ftp://news.example/file"`) || code != 0 {
		t.Errorf("logged %q and exited with %d, want the ftp address and 0", stderr, code)
	}
}

func TestADamagedStateFileIsRefusedAndLeftAlone(t *testing.T) {
	d := newDesk(t, newspaper, "/story/1")
	d.runUntil(1, daily)
	saved := must(os.ReadFile(d.state))
	damaged := saved[:len(saved)-1]
	d.check(os.WriteFile(d.state, damaged, 0o644))
	d.fetches.Store(0)

	for _, args := range [][]string{{"-check", d.links}, {"-list"}} {
		stdout, stderr, code := d.command(args...)
		if stdout != "" || !strings.Contains(stderr, "the snapshot is damaged") || code != 1 {
			t.Errorf("%s: printed %q, logged %q and exited with %d", args[0], stdout, stderr, code)
		}
		if d.fetches.Load() != 0 || !bytes.Equal(must(os.ReadFile(d.state)), damaged) {
			t.Errorf("%s: it fetched or saved", args[0])
		}
	}
}
