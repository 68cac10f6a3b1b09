package patrol

// #include "library.h"
import "C"

import (
	"fmt"
	"slices"
	"strings"
	"time"
	"unicode/utf8"
	"unsafe"
)

// member reads a C union, which cgo shows as bytes, as one of its members.
func member[T, Union any](union *Union) *T { return (*T)(unsafe.Pointer(union)) }

// borrow lends a string for one call. It has to be valid UTF-8, or that call stops.
func borrow(s string) C.patrol_Str {
	return C.patrol_Str{data: (*C.char)(unsafe.Pointer(unsafe.StringData(s))), size: C.size_t(len(s))}
}

// copyText puts a string in C's memory, since Go's collector can't see a pointer inside a union.
// The caller frees its data.
func copyText(s string) C.patrol_Text {
	return C.patrol_Text{data: C.CString(s), size: C.size_t(len(s))}
}

func fromOptionalText(text C.patrol_TextOrNone) string {
	if !text.is_some {
		return ""
	}
	return fromText(text.value)
}

func fromText(text C.patrol_Text) string {
	return string(unsafe.Slice((*byte)(unsafe.Pointer(text.data)), text.size))
}

func toMoment(t time.Time) (C.patrol_Moment, error) {
	const limit = 1 << 59
	if t.Before(time.UnixMicro(-limit)) || t.After(time.UnixMicro(limit)) {
		return 0, ErrBadTime
	}
	return C.patrol_Moment(t.UnixMicro()), nil
}

func fromMoment(moment C.patrol_Moment) time.Time { return time.UnixMicro(int64(moment)).UTC() }

func fromMoments(list C.patrol_MomentList) (times []time.Time) {
	for _, moment := range unsafe.Slice(list.data, list.size) {
		times = append(times, fromMoment(moment))
	}
	return times
}

func toDuration(d time.Duration) C.patrol_Duration { return C.patrol_Duration(d.Microseconds()) }

func fromDuration(d C.patrol_Duration) time.Duration { return time.Duration(d) * time.Microsecond }

func toPolicy(policy Policy) *C.patrol_Policy {
	return &C.patrol_Policy{
		site_gap:         toDuration(policy.SiteGap),
		required_days:    C.int64_t(policy.RequiredDays),
		evidence_span:    toDuration(policy.EvidenceSpan),
		retry_interval:   toDuration(policy.RetryInterval),
		recheck_interval: toDuration(policy.RecheckInterval),
		patience:         toDuration(policy.Patience),
	}
}

func fromPolicy(policy C.patrol_Policy) Policy {
	return Policy{
		SiteGap:         fromDuration(policy.site_gap),
		RequiredDays:    int(policy.required_days),
		EvidenceSpan:    fromDuration(policy.evidence_span),
		RetryInterval:   fromDuration(policy.retry_interval),
		RecheckInterval: fromDuration(policy.recheck_interval),
		Patience:        fromDuration(policy.patience),
	}
}

// withResponse lends the C form of a response to use.
func withResponse(response Response, use func(*C.patrol_Response) error) error {
	var converted C.patrol_Response
	switch response := response.(type) {
	case Answer:
		location := copyText(escapeNonASCII(response.Location))
		defer C.free(unsafe.Pointer(location.data))

		converted.kind = C.patrol_Response_answer
		*member[C.patrol_Answer](&converted.anon0) = C.patrol_Answer{
			status:      C.int64_t(response.Status),
			location:    location,
			fingerprint: C.uint64_t(response.Fingerprint),
			retry_after: toDuration(response.RetryAfter),
		}
	case NoAnswer:
		converted.kind = C.patrol_Response_no_answer
	case Blocked:
		converted.kind = C.patrol_Response_blocked
	case Abandoned:
		converted.kind = C.patrol_Response_abandoned
	default:
		return ErrBadResponse
	}
	return use(&converted)
}

// A server can put any bytes in a header, and the library only takes UTF-8.
func escapeNonASCII(location string) string {
	var escaped strings.Builder
	for _, b := range []byte(location) {
		if b < 0x80 {
			escaped.WriteByte(b)
		} else {
			fmt.Fprintf(&escaped, "%%%02X", b)
		}
	}
	return escaped.String()
}

func fromInstruction(instruction *C.patrol_Instruction) Instruction {
	link, decision := fromText(instruction.link), &instruction.decision
	switch decision.kind {
	case C.patrol_Decision_mark_dead:
		seen := member[C.patrol_MomentList](&decision.anon0)
		return Instruction{Action: MarkDead, Link: link, Seen: fromMoments(*seen)}
	case C.patrol_Decision_update:
		update := member[C.patrol_Update](&decision.anon0)
		return Instruction{
			Action: Update, Link: link, NewURL: fromText(update.new_url), Seen: fromMoments(update.seen),
		}
	case C.patrol_Decision_ask:
		question := member[C.patrol_Question](&decision.anon0)
		return Instruction{
			Action: AskPerson, Link: link, Reason: reasons[question.reason], NewURL: fromOptionalText(question.new_url),
		}
	}
	panic("patrol: the library has a decision that this package doesn't know")
}

func fromGroup(group *C.patrol_Group) Group {
	converted := Group{Site: fromText(group.site), Reason: reasons[group.reason]}
	for _, open := range unsafe.Slice(group.questions.data, group.questions.size) {
		question := Question{
			Link: fromText(open.link), Reason: converted.Reason, NewURL: fromOptionalText(open.asked.question.new_url),
		}
		if open.asked.at.is_some {
			question.Asked = fromMoment(open.asked.at.value)
		}
		converted.Questions = append(converted.Questions, question)
	}
	return converted
}

// withRuling lends the C form of a ruling to use.
func withRuling(ruling Ruling, use func(*C.patrol_Ruling) error) error {
	choice, reason := slices.Index(choices[:], ruling.Choice), slices.Index(reasons[:], ruling.Reason)
	namesLink := ruling.Link != "" && ruling.Site == "" && ruling.Reason == ""
	namesGroup := ruling.Link == "" && ruling.Site != "" && ruling.Reason != ""
	name := ruling.Link + ruling.Site
	switch {
	case choice < 0:
		return fmt.Errorf("%w: %q isn't gone, approve or keep", ErrBadRuling, ruling.Choice)
	case !namesLink && !namesGroup:
		return fmt.Errorf("%w: it has to name either a link, or a site and a reason", ErrBadRuling)
	case namesGroup && reason < 0:
		return fmt.Errorf("%w: %q isn't a reason", ErrBadRuling, ruling.Reason)
	case !utf8.ValidString(name):
		return fmt.Errorf("%w: %q isn't UTF-8", ErrBadRuling, name)
	case ruling.Time.IsZero():
		return fmt.Errorf("%w: it has no time", ErrBadRuling)
	}
	moment, err := toMoment(ruling.Time)
	if err != nil {
		return err
	}

	text := copyText(name)
	defer C.free(unsafe.Pointer(text.data))
	converted := C.patrol_Ruling{choice: C.patrol_Choice(choice), time: moment}
	if namesLink {
		converted.subject.kind = C.patrol_Subject_link
		*member[C.patrol_Text](&converted.subject.anon0) = text
	} else {
		converted.subject.kind = C.patrol_Subject_group
		*member[C.patrol_GroupName](&converted.subject.anon0) = C.patrol_GroupName{
			site: text, reason: C.patrol_Reason(reason),
		}
	}
	return use(&converted)
}

var choices = [...]Choice{
	C.patrol_Choice_gone:    Gone,
	C.patrol_Choice_approve: Approve,
	C.patrol_Choice_keep:    Keep,
}

var reasons = [...]Reason{
	C.patrol_Reason_blocked:            ReasonBlocked,
	C.patrol_Reason_throttled:          ReasonThrottled,
	C.patrol_Reason_outage:             ReasonOutage,
	C.patrol_Reason_broken:             ReasonBroken,
	C.patrol_Reason_home_redirect:      ReasonHomeRedirect,
	C.patrol_Reason_catch_all_redirect: ReasonCatchAllRedirect,
	C.patrol_Reason_all_alike:          ReasonAllAlike,
	C.patrol_Reason_unverified:         ReasonUnverified,
	C.patrol_Reason_inconsistent:       ReasonInconsistent,
	C.patrol_Reason_content_changed:    ReasonContentChanged,
	C.patrol_Reason_revived:            ReasonRevived,
	C.patrol_Reason_unconfirmed_move:   ReasonUnconfirmedMove,
	C.patrol_Reason_section_error:      ReasonSectionError,
	C.patrol_Reason_unrecorded:         ReasonUnrecorded,
}

var standings = [...]Standing{
	C.patrol_Standing_unchecked: Unchecked,
	C.patrol_Standing_alive:     Alive,
	C.patrol_Standing_suspect:   Suspect,
	C.patrol_Standing_referred:  Referred,
	C.patrol_Standing_moved:     Moved,
	C.patrol_Standing_dead:      Dead,
	C.patrol_Standing_retired:   Retired,
	C.patrol_Standing_kept:      Kept,
}

// Only bad_policy owns memory, and that's freed with the heap of the Patrol that couldn't be made.
func fromProblem(problem *C.patrol_Problem) error {
	switch problem.kind {
	case C.patrol_Problem_bad_policy:
		return fmt.Errorf("%w: %s", ErrBadPolicy, fromText(*member[C.patrol_Text](&problem.anon0)))
	case C.patrol_Problem_bad_url:
		return ErrBadURL
	case C.patrol_Problem_bad_status:
		return ErrBadResponse
	case C.patrol_Problem_unknown_ticket:
		return ErrUnknownTicket
	case C.patrol_Problem_unknown_link:
		return ErrUnknownLink
	case C.patrol_Problem_damaged_snapshot:
		return ErrDamagedSnapshot
	case C.patrol_Problem_future_ruling:
		return fmt.Errorf("%w: its time is in the future", ErrBadRuling)
	}
	panic("patrol: the library has a problem that this package doesn't know")
}
