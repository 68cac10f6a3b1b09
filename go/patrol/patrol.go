// Package patrol chooses which cited links to recheck, and decides when one is dead or has moved.
// Its caller keeps the network, the edits and the clock.
package patrol

// #cgo LDFLAGS: ${SRCDIR}/lib/libpatrol.a
// #include "library.h"
import "C"

import (
	"bytes"
	_ "embed"
	"fmt"
	"runtime"
	"sync"
	"time"
	"unicode/utf8"
	"unsafe"
)

// Go's build cache ignores an archive in LDFLAGS, so this makes it notice a new one.
//
//go:embed lib/libpatrol.a
var _ string

// Patrol is safe for use by many goroutines. Its memory is outside Go's, so Close it.
type Patrol struct {
	mutex sync.Mutex
	// Both are in C's memory, and are nil once the Patrol is closed.
	heap   *C.patrol_Heap
	handle *C.patrol_Patrol
}

// DefaultPolicy visits a site every 10 seconds at most, and needs 3 days of evidence over 2 weeks.
func DefaultPolicy() Policy { return fromPolicy(C.patrol_default_policy()) }

// New returns a Patrol with no links.
func New(policy Policy) (*Patrol, error) {
	return open(func(heap *C.patrol_Heap, result *C.patrol_PatrolOrProblem) C.patrol_TryStatus {
		return C.patrol_try_Patrol_new(heap, toPolicy(policy), result)
	})
}

// Restore carries on from what Save returned. The fetches that were open then are handed out again,
// so stop those first, and don't report them.
func Restore(snapshot []byte, policy Policy, now time.Time) (*Patrol, error) {
	moment, err := toMoment(now)
	if err != nil {
		return nil, err
	}
	saved := C.patrol_Bytes{data: (*C.uint8_t)(unsafe.SliceData(snapshot)), size: C.size_t(len(snapshot))}
	return open(func(heap *C.patrol_Heap, result *C.patrol_PatrolOrProblem) C.patrol_TryStatus {
		return C.patrol_try_Patrol_restore(heap, saved, toPolicy(policy), moment, result)
	})
}

func open(build func(*C.patrol_Heap, *C.patrol_PatrolOrProblem) C.patrol_TryStatus) (*Patrol, error) {
	p := &Patrol{
		heap:   (*C.patrol_Heap)(C.calloc(1, C.sizeof_patrol_Heap)),
		handle: (*C.patrol_Patrol)(C.calloc(1, C.sizeof_patrol_Patrol)),
	}
	err := p.call(func() error {
		var result C.patrol_PatrolOrProblem
		if err := p.check(build(p.heap, &result)); err != nil {
			return err
		}
		if result.kind != C.patrol_PatrolOrProblem_ok {
			return fromProblem(member[C.patrol_Problem](&result.anon0))
		}
		*p.handle = *member[C.patrol_Patrol](&result.anon0)
		return nil
	})
	if err != nil {
		p.Close()
		return nil, err
	}
	return p, nil
}

// Add puts a link on patrol, with its first check at due. It returns false if it was there already.
func (p *Patrol) Add(url string, due time.Time) (isNew bool, err error) {
	if !utf8.ValidString(url) {
		return false, ErrBadURL
	}
	err = p.callAt(due, func(moment C.patrol_Moment) error {
		var result C.patrol_BoolOrProblem
		if err := p.check(C.patrol_try_Patrol_add(p.heap, p.handle, borrow(url), moment, &result)); err != nil {
			return err
		}
		if result.kind != C.patrol_BoolOrProblem_ok {
			return fromProblem(member[C.patrol_Problem](&result.anon0))
		}
		isNew = *member[bool](&result.anon0)
		return nil
	})
	return isNew, err
}

// Remove forgets a link, and returns false if it wasn't there. A fetch that's open for it still has
// to be reported.
func (p *Patrol) Remove(url string) (bool, error) {
	if !utf8.ValidString(url) {
		return false, ErrBadURL
	}
	var wasThere C.bool
	err := p.call(func() error {
		return p.check(C.patrol_try_Patrol_remove(p.heap, p.handle, borrow(url), &wasThere))
	})
	return bool(wasThere), err
}

// CheckNow makes a link due, and puts its check ahead of all but those that were asked for earlier. Its
// site still gets its rest, and requests that have kept a site to themselves for a day give way for
// another. It returns false if the link has been asked for already.
func (p *Patrol) CheckNow(url string, now time.Time) (isNew bool, err error) {
	if !utf8.ValidString(url) {
		return false, ErrBadURL
	}
	err = p.callAt(now, func(moment C.patrol_Moment) error {
		var result C.patrol_BoolOrProblem
		if err := p.check(C.patrol_try_Patrol_check_now(p.heap, p.handle, borrow(url), moment, &result)); err != nil {
			return err
		}
		if result.kind != C.patrol_BoolOrProblem_ok {
			return fromProblem(member[C.patrol_Problem](&result.anon0))
		}
		isNew = *member[bool](&result.anon0)
		return nil
	})
	return isNew, err
}

// Links returns every link on patrol, in no particular order.
func (p *Patrol) Links() (urls []string, err error) {
	err = p.call(func() error {
		var result C.patrol_TextList
		if err := p.check(C.patrol_try_Patrol_urls(p.heap, p.handle, &result)); err != nil {
			return err
		}
		for _, url := range unsafe.Slice(result.data, result.size) {
			urls = append(urls, fromText(url))
		}
		return p.check(C.patrol_try_drop_TextList(p.heap, &result))
	})
	return urls, err
}

// Status returns what's known about a link.
func (p *Patrol) Status(url string) (status Status, err error) {
	if !utf8.ValidString(url) {
		return Status{}, ErrBadURL
	}
	err = p.call(func() error {
		var result C.patrol_StatusOrNone
		if err := p.check(C.patrol_try_Patrol_status(p.heap, p.handle, borrow(url), &result)); err != nil {
			return err
		}
		if !result.is_some {
			return ErrUnknownLink
		}
		found := result.value
		status = Status{
			standings[found.standing], fromMoments(found.failures), fromMoment(found.due), bool(found.is_requested),
		}
		return p.check(C.patrol_try_drop_StatusOrNone(p.heap, &result))
	})
	return status, err
}

// NextFetch returns a fetch that the bot may start now, or nil if there's none. Every fetch has to
// be reported, since its site gets no other until then.
func (p *Patrol) NextFetch(now time.Time) (fetch *Fetch, err error) {
	err = p.callAt(now, func(moment C.patrol_Moment) error {
		var result C.patrol_FetchOrNone
		err := p.check(C.patrol_try_Patrol_next_fetch(p.heap, p.handle, moment, &result))
		if err != nil || !result.is_some {
			return err
		}
		fetch = &Fetch{int64(result.value.ticket), fromText(result.value.site), fromText(result.value.url)}
		return p.check(C.patrol_try_drop_FetchOrNone(p.heap, &result))
	})
	return fetch, err
}

// NextFetchTime says when NextFetch will next have something, which may be in the past. If ok is
// false, it has nothing until a link is added or asked for, or a fetch is reported.
func (p *Patrol) NextFetchTime() (at time.Time, ok bool, err error) {
	var result C.patrol_MomentOrNone
	err = p.call(func() error {
		return p.check(C.patrol_try_Patrol_next_fetch_time(p.heap, p.handle, &result))
	})
	if err != nil || !result.is_some {
		return time.Time{}, false, err
	}
	return fromMoment(result.value), true, nil
}

// Report takes in how a fetch ended, and returns what the bot should now do. Each instruction is
// given once, so carry it out or store it before the next Save.
func (p *Patrol) Report(ticket int64, response Response, now time.Time) (todo []Instruction, err error) {
	err = withResponse(response, func(response *C.patrol_Response) error {
		return p.callAt(now, func(moment C.patrol_Moment) error {
			var result C.patrol_InstructionListOrProblem
			status := C.patrol_try_Patrol_report(p.heap, p.handle, C.int64_t(ticket), response, moment, &result)
			if err := p.check(status); err != nil {
				return err
			}
			if result.kind != C.patrol_InstructionListOrProblem_ok {
				return fromProblem(member[C.patrol_Problem](&result.anon0))
			}
			list := member[C.patrol_InstructionList](&result.anon0)
			for _, instruction := range unsafe.Slice(list.data, list.size) {
				todo = append(todo, fromInstruction(&instruction))
			}
			return p.check(C.patrol_try_drop_InstructionList(p.heap, list))
		})
	})
	return todo, err
}

// Questions returns the open questions, by site and reason. The largest group is first. A ruling on
// them should carry a time from just before this call.
func (p *Patrol) Questions() (groups []Group, err error) {
	err = p.call(func() error {
		var result C.patrol_GroupList
		if err := p.check(C.patrol_try_Patrol_questions(p.heap, p.handle, &result)); err != nil {
			return err
		}
		for _, group := range unsafe.Slice(result.data, result.size) {
			groups = append(groups, fromGroup(&group))
		}
		return p.check(C.patrol_try_drop_GroupList(p.heap, &result))
	})
	return groups, err
}

// Rule settles the open questions that a ruling names, if they were asked before its time. Their
// links are returned once, in text order, so edit or store them before the next Save.
func (p *Patrol) Rule(ruling Ruling, now time.Time) (settled []Settled, err error) {
	err = withRuling(ruling, func(converted *C.patrol_Ruling) error {
		return p.callAt(now, func(moment C.patrol_Moment) error {
			var result C.patrol_SettledListOrProblem
			if err := p.check(C.patrol_try_Patrol_rule(p.heap, p.handle, converted, moment, &result)); err != nil {
				return err
			}
			if result.kind != C.patrol_SettledListOrProblem_ok {
				return fromProblem(member[C.patrol_Problem](&result.anon0))
			}
			list := member[C.patrol_SettledList](&result.anon0)
			for _, done := range unsafe.Slice(list.data, list.size) {
				settled = append(settled, Settled{ruling.Choice, fromText(done.link), fromOptionalText(done.new_url)})
			}
			return p.check(C.patrol_try_drop_SettledList(p.heap, list))
		})
	})
	return settled, err
}

// Save returns the links, their evidence and questions, and the sites' rests, for Restore.
func (p *Patrol) Save() (snapshot []byte, err error) {
	err = p.call(func() error {
		var result C.patrol_U8List
		if err := p.check(C.patrol_try_Patrol_save(p.heap, p.handle, &result)); err != nil {
			return err
		}
		snapshot = bytes.Clone(unsafe.Slice((*byte)(result.data), result.size))
		return p.check(C.patrol_try_drop_U8List(p.heap, &result))
	})
	return snapshot, err
}

// Close frees the Patrol. It may be called more than once.
func (p *Patrol) Close() {
	p.mutex.Lock()
	defer p.mutex.Unlock()
	p.free()
}

func (p *Patrol) free() {
	if p.heap != nil {
		C.patrol_free_heap(p.heap)
		C.free(unsafe.Pointer(p.heap))
		C.free(unsafe.Pointer(p.handle))
		p.heap, p.handle = nil, nil
	}
}

// call gives body the sole use of the library's handle.
func (p *Patrol) call(body func() error) error {
	p.mutex.Lock()
	defer p.mutex.Unlock()
	if p.heap == nil {
		return ErrClosed
	}

	// The library keeps the reason for a stop on the thread that made the call.
	runtime.LockOSThread()
	defer runtime.UnlockOSThread()
	return body()
}

func (p *Patrol) callAt(t time.Time, body func(C.patrol_Moment) error) error {
	moment, err := toMoment(t)
	if err != nil {
		return err
	}
	return p.call(func() error { return body(moment) })
}

// check closes the Patrol if a call stopped, since all that it held is lost.
func (p *Patrol) check(status C.patrol_TryStatus) error {
	if status == C.patrol_RETURNED {
		return nil
	}
	err := fmt.Errorf("%w: %s", ErrStopped, C.GoString(C.patrol_stopped()))
	p.free()
	return err
}
