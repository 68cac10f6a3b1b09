package main

import (
	"iter"
	"log"
	"os"
	"strings"
)

// A line is one line of a file that a person wrote.
type line struct {
	text   string // As it was written, up to its line feed.
	path   string
	number int
}

// readLines returns the lines of a file that aren't blank.
func readLines(path string) (iter.Seq[line], error) {
	contents, err := os.ReadFile(path)
	if err != nil {
		return nil, err
	}
	return func(yield func(line) bool) {
		number := 0
		for text := range strings.SplitSeq(string(contents), "\n") {
			number++
			if strings.TrimSpace(text) != "" && !yield(line{text, path, number}) {
				return
			}
		}
	}, nil
}

// link returns the address on the line, without the spaces around it.
func (l line) link() string { return strings.TrimSpace(l.text) }

func (l line) logSkipped(why error) { log.Printf("skipping line %d of %s: %v", l.number, l.path, why) }
