package main

import (
	"encoding/json"
	"errors"

	"citationpatrol/patrol"
)

// outcome is the line that says what came of asking for a link.
type outcome struct {
	Link     string          `json:"link"`
	Checked  bool            `json:"checked"`
	Standing patrol.Standing `json:"standing"`
}

// requestChecks asks for each link in the file of links to check, and returns each once, in order.
func (b bot) requestChecks(p *patrol.Patrol) ([]string, error) {
	if b.checks == "" {
		return nil, nil
	}
	lines, err := readLines(b.checks)
	if err != nil {
		return nil, err
	}
	var urls []string
	isListed := map[string]bool{}
	for line := range lines {
		url := line.link()
		if isListed[url] {
			continue
		}
		_, err := p.CheckNow(url, b.now())
		if errors.Is(err, patrol.ErrUnknownLink) || errors.Is(err, patrol.ErrBadURL) {
			line.logSkipped(err)
			continue
		} else if err != nil {
			return nil, err
		}
		isListed[url] = true
		urls = append(urls, url)
	}
	return urls, nil
}

func (b bot) printOutcomes(p *patrol.Patrol, urls []string) error {
	for _, url := range urls {
		status, err := p.Status(url)
		if err != nil {
			return err
		}
		if err := json.NewEncoder(b.out).Encode(outcome{url, !status.Requested, status.Standing}); err != nil {
			return err
		}
	}
	return nil
}
