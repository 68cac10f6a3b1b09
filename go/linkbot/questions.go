package main

import (
	"encoding/json"
	"errors"
	"fmt"
	"strings"
	"time"

	"citationpatrol/patrol"
)

// listedGroup is a line of the list. Its first three fields are the ones that a ruling on it needs.
type listedGroup struct {
	Site      string            `json:"site"`
	Reason    patrol.Reason     `json:"reason"`
	Time      time.Time         `json:"time"`
	Count     int               `json:"count"`
	Questions []patrol.Question `json:"questions"`
}

// list prints the open questions, with a line for each group.
func (b bot) list(statePath string) error {
	groups, seen, err := b.readQuestions(statePath)
	if err != nil {
		return err
	}
	for _, group := range groups {
		line := listedGroup{group.Site, group.Reason, seen, len(group.Questions), group.Questions}
		if err := json.NewEncoder(b.out).Encode(line); err != nil {
			return err
		}
	}
	return nil
}

// readQuestions returns the open questions, and a time before which no other was asked.
func (b bot) readQuestions(statePath string) ([]patrol.Group, time.Time, error) {
	// A run that's under way has questions that it hasn't saved, and a ruling would settle them unseen.
	lock, err := lockState(statePath)
	if err != nil {
		return nil, time.Time{}, err
	}
	defer lock.Close()

	p, err := b.load(statePath)
	if err != nil {
		return nil, time.Time{}, err
	}
	defer p.Close()
	groups, err := p.Questions()
	return groups, b.now().UTC().Truncate(time.Microsecond), err
}

// applyRulings applies each line of the file of rulings, and prints the links that it settles.
func (b bot) applyRulings(p *patrol.Patrol) error {
	if b.rulings == "" {
		return nil
	}
	lines, err := readLines(b.rulings)
	if err != nil {
		return err
	}
	for line := range lines {
		settled, err := b.applyRuling(p, line.text)
		if errors.Is(err, patrol.ErrBadRuling) {
			line.logSkipped(err)
		} else if err != nil {
			return err
		}
		for _, link := range settled {
			if err := json.NewEncoder(b.out).Encode(link); err != nil {
				return err
			}
		}
	}
	return nil
}

func (b bot) applyRuling(p *patrol.Patrol, text string) ([]patrol.Settled, error) {
	// A person who adds a field such as "new_url" means something that wouldn't be done.
	decoder := json.NewDecoder(strings.NewReader(text))
	decoder.DisallowUnknownFields()
	var ruling patrol.Ruling
	if err := decoder.Decode(&ruling); err != nil {
		return nil, fmt.Errorf("%w: %v", patrol.ErrBadRuling, err)
	}
	if strings.TrimSpace(text[decoder.InputOffset():]) != "" {
		return nil, fmt.Errorf("%w: there's more on its line", patrol.ErrBadRuling)
	}
	return p.Rule(ruling, b.now())
}
