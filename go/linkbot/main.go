// Linkbot is a small caller of the patrol. It checks the links in a file that are due, prints each
// instruction as a line of JSON, and keeps its evidence in a state file. Run it every day.
// It also lists the questions that wait for a person, applies that person's rulings, and checks
// the links that they ask for first.
package main

import (
	"context"
	"encoding/json"
	"errors"
	"flag"
	"fmt"
	"io"
	"io/fs"
	"log"
	"net/http"
	"os"
	"os/signal"
	"syscall"
	"time"

	"citationpatrol/patrol"
)

const maxOpenFetches = 32

type bot struct {
	policy    patrol.Policy
	transport http.RoundTripper
	now       func() time.Time
	out       io.Writer
	rulings   string // The path of a file of rulings, if there is one.
	checks    string // The path of a file of links to check now, if there is one.
}

func main() {
	log.SetFlags(0)
	b := bot{policy: patrol.DefaultPolicy(), now: time.Now, out: os.Stdout}
	links := flag.String("links", "links.txt", "a file with one cited address on each line")
	state := flag.String("state", "patrol.state", "the file that keeps the evidence between runs")
	limit := flag.Duration("for", 10*time.Minute, "how long to go on starting requests")
	allowPrivate := flag.Bool("allow-private", false, "also fetch loopback and private addresses")
	list := flag.Bool("list", false, "print the open questions, and fetch nothing")
	flag.StringVar(&b.rulings, "rulings", "", "a file with one ruling on each line, to apply before fetching")
	flag.StringVar(&b.checks, "check", "", "a file with one cited address on each line, to check before the others")
	flag.DurationVar(&b.policy.SiteGap, "gap", b.policy.SiteGap, "the rest between visits to a site")
	flag.Parse()
	if *list {
		if b.rulings != "" || b.checks != "" {
			log.Fatal("-list changes nothing, so give -rulings or -check in a run of its own")
		}
		if err := b.list(*state); err != nil {
			log.Fatal(err)
		}
		return
	}
	b.transport = newTransport(*allowPrivate)

	ctx, stop := signal.NotifyContext(context.Background(), os.Interrupt, syscall.SIGTERM)
	defer stop()
	if err := b.run(ctx, *links, *state, *limit); err != nil {
		log.Fatal(err)
	}
}

func (b bot) run(ctx context.Context, linksPath, statePath string, limit time.Duration) error {
	if limit <= b.policy.SiteGap {
		return errors.New("-for has to be longer than -gap, since each site rests for a gap at the start")
	}

	// Two runs at once would each visit the same sites.
	lock, err := lockState(statePath)
	if err != nil {
		return err
	}
	defer lock.Close()

	p, err := b.load(statePath)
	if err != nil {
		return err
	}
	defer p.Close()
	if err := b.syncLinks(p, linksPath); err != nil {
		return err
	}
	// If any of these fails, nothing is saved, so a line that wasn't printed is given again.
	if err := b.applyRulings(p); err != nil {
		return err
	}
	requested, err := b.requestChecks(p)
	if err != nil {
		return err
	}
	if err := b.checkLinks(ctx, p, b.now().Add(limit)); err != nil {
		return err
	}
	if err := b.printOutcomes(p, requested); err != nil {
		return err
	}
	return save(p, statePath)
}

// syncLinks makes the patrol's links those in the file.
func (b bot) syncLinks(p *patrol.Patrol, path string) error {
	lines, err := readLines(path)
	if err != nil {
		return err
	}
	isCited := map[string]bool{}
	for line := range lines {
		url := line.link()
		isCited[url] = true
		if _, err := p.Add(url, b.now()); errors.Is(err, patrol.ErrBadURL) {
			log.Printf("skipping %q: %v", url, err)
		} else if err != nil {
			return err
		}
	}

	urls, err := p.Links()
	if err != nil {
		return err
	}
	for _, url := range urls {
		if !isCited[url] {
			if _, err := p.Remove(url); err != nil {
				return err
			}
		}
	}
	return nil
}

// checkLinks returns once no fetch is open and no other can start before the deadline.
func (b bot) checkLinks(ctx context.Context, p *patrol.Patrol, deadline time.Time) error {
	type result struct {
		ticket   int64
		response patrol.Response
	}
	results := make(chan result, maxOpenFetches)
	open := 0
	for {
		next, hasNext, err := p.NextFetchTime()
		if err != nil {
			return err
		}
		var ready <-chan time.Time
		var interrupted <-chan struct{}
		mayStart := ctx.Err() == nil && b.now().Before(deadline) && open < maxOpenFetches
		if mayStart && hasNext && next.Before(deadline) {
			ready, interrupted = time.After(next.Sub(b.now())), ctx.Done()
		} else if open == 0 {
			return nil
		}

		select {
		case <-interrupted:
		case <-ready:
			job, err := p.NextFetch(b.now())
			if err != nil {
				return err
			}
			if job != nil {
				open++
				go func() { results <- result{job.Ticket, fetch(ctx, b.transport, job.URL)} }()
			}
		case done := <-results:
			open--
			instructions, err := p.Report(done.ticket, done.response, b.now())
			if err != nil {
				return err
			}
			for _, instruction := range instructions {
				if err := json.NewEncoder(b.out).Encode(instruction); err != nil {
					return err
				}
			}
		}
	}
}

// lockState keeps other runs off the state file until the result is closed.
func lockState(path string) (io.Closer, error) {
	lock, err := os.OpenFile(path+".lock", os.O_CREATE|os.O_RDWR, 0o644)
	if err != nil {
		return nil, err
	}
	if err := syscall.Flock(int(lock.Fd()), syscall.LOCK_EX|syscall.LOCK_NB); err != nil {
		lock.Close()
		return nil, fmt.Errorf("can't lock %s, which another run may be using: %w", path, err)
	}
	return lock, nil
}

func (b bot) load(path string) (*patrol.Patrol, error) {
	snapshot, err := os.ReadFile(path)
	if errors.Is(err, fs.ErrNotExist) {
		return patrol.New(b.policy)
	} else if err != nil {
		return nil, err
	}
	return patrol.Restore(snapshot, b.policy, b.now())
}

// save replaces the state file in one step, so that a crash leaves the old one or the new.
func save(p *patrol.Patrol, path string) error {
	snapshot, err := p.Save()
	if err != nil {
		return err
	}
	file, err := os.Create(path + ".new")
	if err != nil {
		return err
	}
	_, err = file.Write(snapshot)
	if err := errors.Join(err, file.Sync(), file.Close()); err != nil {
		return err
	}
	return os.Rename(file.Name(), path)
}
