// Package fairturns shares a render farm among customers by weight, so that a small job gets its
// turn during somebody else's enormous batch. It chooses by deficit round robin.
//
// The scheduling is done by a Stet library, which has to be built into lib/ first. See README.md.
package fairturns

// #cgo LDFLAGS: ${SRCDIR}/lib/libfairturns.a
// #include <stdlib.h>
// #include <string.h>
// #include "lib/fairturns.h"
import "C"

import (
	"embed"
	"errors"
	"runtime"
	"sync/atomic"
	"time"
	"unicode/utf8"
	"unsafe"
)

// Go only knows of the files in lib/ if they're embedded. Otherwise its cache would miss a new build,
// and `go mod vendor` would leave them behind. The linker drops this unused copy.
//
//go:embed lib
var _ embed.FS

// The reasons why a call is refused. A refused call changes nothing.
var (
	ErrUnknownCustomer  = errors.New("fairturns: the customer has no weight yet")
	ErrUnknownJob       = errors.New("fairturns: no job has this id")
	ErrAlreadySubmitted = errors.New("fairturns: a job with this id was already submitted")
	ErrAlreadyCanceled  = errors.New("fairturns: a job with this id was already canceled")
	ErrBatchCanceled    = errors.New("fairturns: the batch was canceled")
	ErrTooLate          = errors.New("fairturns: the job has already been handed out")
	ErrStillWaiting     = errors.New("fairturns: the job is still waiting")
	ErrWeight           = errors.New("fairturns: a weight must be at least 1")
	ErrCost             = errors.New("fairturns: a cost must be more than 0")
	ErrNotUTF8          = errors.New("fairturns: names and ids must be valid UTF-8")
)

// A Job is one that has been handed out.
type Job struct {
	ID       string
	Customer string
	Cost     time.Duration // The estimate, rounded up to a whole millisecond.
	Batch    string        // The last that it was in. Submit uses the empty name.
}

// A Batch is one of a customer's that has jobs waiting.
type Batch struct {
	Name   string
	Weight uint32
	Jobs   int           // How many are waiting.
	Cost   time.Duration // Their total, or the longest Duration if it's more than that.
}

// Status says what has become of a job.
type Status int

const (
	Unknown   Status = C.fairturns_Status_unknown
	Waiting   Status = C.fairturns_Status_waiting
	HandedOut Status = C.fairturns_Status_handed_out
	Canceled  Status = C.fairturns_Status_canceled
)

// A Scheduler holds the queues and the credit. Make one with New, and Close it when you're done.
//
// It has no lock, so the service must make one call at a time. A call panics if it overlaps another
// or comes after Close. So does one that runs out of memory, and the queues are then lost.
type Scheduler struct {
	// The library keeps pointers to these, so they're in C's memory.
	heap   *C.fairturns_Heap
	handle *C.fairturns_Scheduler

	// So is Next's result. C leaves junk in the fields that it doesn't use, and Go's collector would
	// take that for pointers. Go only ever points to a C struct that has any, and never copies one.
	picked *C.fairturns_JobOrNone

	inCall atomic.Bool
}

// New returns a scheduler with no customers.
func New() *Scheduler {
	s := &Scheduler{
		heap:   (*C.fairturns_Heap)(C.malloc(C.sizeof_fairturns_Heap)),
		handle: (*C.fairturns_Scheduler)(C.malloc(C.sizeof_fairturns_Scheduler)),
		picked: (*C.fairturns_JobOrNone)(C.malloc(C.sizeof_fairturns_JobOrNone)),
	}
	C.memset(unsafe.Pointer(s.heap), 0, C.sizeof_fairturns_Heap)
	s.call(func() C.fairturns_TryStatus { return C.fairturns_try_Scheduler_new(s.heap, s.handle) })
	return s
}

// Close frees the scheduler, along with any jobs that are waiting. A second Close does nothing.
func (s *Scheduler) Close() {
	s.enter()
	defer s.inCall.Store(false)
	if s.heap == nil {
		return
	}
	C.fairturns_free_heap(s.heap)
	C.free(unsafe.Pointer(s.heap))
	C.free(unsafe.Pointer(s.handle))
	C.free(unsafe.Pointer(s.picked))
	s.heap, s.handle, s.picked = nil, nil, nil
}

// SetWeight adds a customer, or changes their weight. Weight 2 gets twice the share of weight 1.
// Only the ratios matter, so 4 and 1 give the same shares and waits as 40,000 and 10,000.
func (s *Scheduler) SetWeight(customer string, weight uint32) error {
	if !utf8.ValidString(customer) {
		return ErrNotUTF8
	}
	if weight == 0 {
		return ErrWeight
	}
	s.call(func() C.fairturns_TryStatus {
		return C.fairturns_try_Scheduler_set_weight(s.heap, s.handle, lend(customer), C.uint32_t(weight))
	})
	return nil
}

// Submit queues a job in the batch with the empty name, as SubmitTo does.
func (s *Scheduler) Submit(customer, id string, cost time.Duration) error {
	return s.SubmitTo(customer, "", id, cost)
}

// SubmitTo queues a job behind the others in its batch. Its cost is the worker's time that it's
// expected to take. An id can only be used once, even by another customer, until it's forgotten.
// A batch keeps its share if each job comes after its last is handed out, and before the next Next.
func (s *Scheduler) SubmitTo(customer, batch, id string, cost time.Duration) error {
	if !utf8.ValidString(customer) || !utf8.ValidString(batch) || !utf8.ValidString(id) {
		return ErrNotUTF8
	}
	if cost <= 0 {
		return ErrCost
	}

	// Rounding down would let a batch be sliced into jobs that cost less than they take.
	ms := C.int64_t((cost-1)/time.Millisecond + 1)
	var result C.fairturns_NothingOrRefusal
	s.call(func() C.fairturns_TryStatus {
		return C.fairturns_try_Scheduler_submit_to(s.heap, s.handle, lend(customer), lend(batch), lend(id), ms, &result)
	})
	return errorOf(&result)
}

// Next hands out the job that goes next. It returns false if no job is waiting.
func (s *Scheduler) Next() (job Job, ok bool) {
	s.call(func() C.fairturns_TryStatus {
		status := C.fairturns_try_Scheduler_next(s.heap, s.handle, s.picked)
		if status != C.fairturns_RETURNED || !s.picked.is_some {
			return status
		}
		found := &s.picked.value
		job, ok = Job{clone(&found.id), clone(&found.customer), duration(found.cost), clone(&found.batch)}, true
		return C.fairturns_try_drop_JobOrNone(s.heap, s.picked)
	})
	return job, ok
}

// Cancel makes sure that a job is never handed out, or returns ErrTooLate if it already has been. An
// unknown id is canceled too, in case the cancellation has overtaken its job.
func (s *Scheduler) Cancel(id string) error {
	if !utf8.ValidString(id) {
		return ErrNotUTF8
	}
	var canceled C.bool
	s.call(func() C.fairturns_TryStatus {
		return C.fairturns_try_Scheduler_cancel(s.heap, s.handle, lend(id), &canceled)
	})
	if !canceled {
		return ErrTooLate
	}
	return nil
}

// Forget frees the memory of an id that was handed out or canceled. The id can then be submitted
// again, so wait until no repeat of the request can arrive.
func (s *Scheduler) Forget(id string) error {
	if !utf8.ValidString(id) {
		return ErrNotUTF8
	}
	var forgotten C.bool
	s.call(func() C.fairturns_TryStatus {
		return C.fairturns_try_Scheduler_forget(s.heap, s.handle, lend(id), &forgotten)
	})
	if !forgotten {
		return ErrStillWaiting
	}
	return nil
}

// Status says what has become of a job.
func (s *Scheduler) Status(id string) Status {
	if !utf8.ValidString(id) {
		return Unknown // No job can have been submitted with it.
	}
	var status C.fairturns_Status
	s.call(func() C.fairturns_TryStatus {
		return C.fairturns_try_Scheduler_status(s.heap, s.handle, lend(id), &status)
	})
	return Status(status)
}

// SetBatchWeight sets a batch's part of its customer's share, before or after its jobs arrive. A batch
// has weight 1 until then. Other customers' shares don't change.
func (s *Scheduler) SetBatchWeight(customer, batch string, weight uint32) error {
	if !utf8.ValidString(customer) || !utf8.ValidString(batch) {
		return ErrNotUTF8
	}
	if weight == 0 {
		return ErrWeight
	}
	var result C.fairturns_NothingOrRefusal
	s.call(func() C.fairturns_TryStatus {
		return C.fairturns_try_Scheduler_set_batch_weight(s.heap, s.handle, lend(customer), lend(batch), C.uint32_t(weight), &result)
	})
	return errorOf(&result)
}

// CancelBatch cancels a batch's waiting jobs, and returns their ids, oldest first. More may be on their
// way, so the batch, even an unknown one, then refuses jobs with ErrBatchCanceled until it's forgotten.
func (s *Scheduler) CancelBatch(customer, batch string) ([]string, error) {
	if !utf8.ValidString(customer) || !utf8.ValidString(batch) {
		return nil, ErrNotUTF8
	}
	var result C.fairturns_TextListOrRefusal
	list := (*C.fairturns_TextList)(unsafe.Pointer(&result.anon0))
	return callForList(s, listCall[C.fairturns_Text]{
		try: func() C.fairturns_TryStatus {
			return C.fairturns_try_Scheduler_cancel_batch(s.heap, s.handle, lend(customer), lend(batch), &result)
		},
		isOK:  func() bool { return result.kind == C.fairturns_TextListOrRefusal_ok },
		union: unsafe.Pointer(list),
		items: func() []C.fairturns_Text { return unsafe.Slice(list.data, list.size) },
		drop:  func() C.fairturns_TryStatus { return C.fairturns_try_drop_TextList(s.heap, list) },
	}, clone)
}

// ForgetBatch clears a batch's weight and cancellation, after which it takes no memory. It returns
// ErrStillWaiting if the batch has jobs waiting. The ids of its jobs are left for Forget.
func (s *Scheduler) ForgetBatch(customer, batch string) error {
	if !utf8.ValidString(customer) || !utf8.ValidString(batch) {
		return ErrNotUTF8
	}
	var result C.fairturns_NothingOrRefusal
	s.call(func() C.fairturns_TryStatus {
		return C.fairturns_try_Scheduler_forget_batch(s.heap, s.handle, lend(customer), lend(batch), &result)
	})
	return errorOf(&result)
}

// Move puts a waiting job in another batch of its customer's, where it stands by when it was submitted.
// Every job keeps what was saved for it. It returns ErrTooLate, ErrAlreadyCanceled or ErrUnknownJob if
// the job isn't waiting, and otherwise ErrBatchCanceled if the new batch is canceled.
func (s *Scheduler) Move(id, batch string) error {
	if !utf8.ValidString(id) || !utf8.ValidString(batch) {
		return ErrNotUTF8
	}
	var result C.fairturns_NothingOrRefusal
	s.call(func() C.fairturns_TryStatus {
		return C.fairturns_try_Scheduler_move(s.heap, s.handle, lend(id), lend(batch), &result)
	})
	return errorOf(&result)
}

// Batches lists a customer's batches that have jobs waiting, in byte order of name.
func (s *Scheduler) Batches(customer string) ([]Batch, error) {
	if !utf8.ValidString(customer) {
		return nil, ErrNotUTF8
	}
	var result C.fairturns_SummaryListOrRefusal
	list := (*C.fairturns_SummaryList)(unsafe.Pointer(&result.anon0))
	return callForList(s, listCall[C.fairturns_Summary]{
		try: func() C.fairturns_TryStatus {
			return C.fairturns_try_Scheduler_batches(s.heap, s.handle, lend(customer), &result)
		},
		isOK:  func() bool { return result.kind == C.fairturns_SummaryListOrRefusal_ok },
		union: unsafe.Pointer(list),
		items: func() []C.fairturns_Summary { return unsafe.Slice(list.data, list.size) },
		drop:  func() C.fairturns_TryStatus { return C.fairturns_try_drop_SummaryList(s.heap, list) },
	}, batchOf)
}

// call makes a call of the library. An argument that the library rejects would stop the call and lose
// every queue, so each method checks its own first.
func (s *Scheduler) call(try func() C.fairturns_TryStatus) {
	s.enter()
	defer s.inCall.Store(false)
	if s.heap == nil {
		panic("fairturns: the scheduler is closed, or wasn't made by New")
	}

	// The reason for a stop is kept for the thread that made the call.
	runtime.LockOSThread()
	defer runtime.UnlockOSThread()
	switch try() {
	case C.fairturns_RETURNED:
	case C.fairturns_HEAP_LOST:
		panic("fairturns: the queues were lost in an earlier call")
	default:
		panic("fairturns: " + C.GoString(C.fairturns_stopped()))
	}
}

// A listCall is a call of the library whose result is a list or a refusal. Each such result has C types
// of its own, so these functions read it.
type listCall[Item any] struct {
	try   func() C.fairturns_TryStatus // Makes the call.
	isOK  func() bool                  // Says whether the union holds a list.
	union unsafe.Pointer
	items func() []Item
	drop  func() C.fairturns_TryStatus // Frees the list.
}

// callForList makes the call, and copies its list into Go's memory. Until the result says that it holds
// a list, that's only junk. The items are reached by pointer, since Go mustn't copy a C struct.
func callForList[Item, Copy any](s *Scheduler, list listCall[Item], copyOf func(*Item) Copy) (copies []Copy, err error) {
	s.call(func() C.fairturns_TryStatus {
		status := list.try()
		if status != C.fairturns_RETURNED {
			return status
		}
		if !list.isOK() {
			err = refusalIn(list.union)
			return status
		}
		items := list.items()
		for i := range items {
			copies = append(copies, copyOf(&items[i]))
		}
		return list.drop()
	})
	return copies, err
}

// enter turns a missing lock into a panic, where it would otherwise corrupt memory.
func (s *Scheduler) enter() {
	if s.inCall.Swap(true) {
		panic("fairturns: two calls overlap, so the service needs a lock around them")
	}
}

func errorOf(result *C.fairturns_NothingOrRefusal) error {
	if result.kind == C.fairturns_NothingOrRefusal_ok {
		return nil
	}
	return refusalIn(unsafe.Pointer(&result.anon0))
}

// refusalIn reads the union in a refused call's result.
func refusalIn(union unsafe.Pointer) error {
	switch *(*C.fairturns_Refusal)(union) {
	case C.fairturns_Refusal_unknown_customer:
		return ErrUnknownCustomer
	case C.fairturns_Refusal_already_submitted:
		return ErrAlreadySubmitted
	case C.fairturns_Refusal_already_canceled:
		return ErrAlreadyCanceled
	case C.fairturns_Refusal_batch_canceled:
		return ErrBatchCanceled
	case C.fairturns_Refusal_still_waiting:
		return ErrStillWaiting
	case C.fairturns_Refusal_too_late:
		return ErrTooLate
	case C.fairturns_Refusal_unknown_job:
		return ErrUnknownJob
	}
	panic("fairturns: the library gave a refusal that this package doesn't know")
}

// lend passes a string without copying it. The library copies what it keeps.
func lend(text string) C.fairturns_Str {
	return C.fairturns_Str{data: (*C.char)(unsafe.Pointer(unsafe.StringData(text))), size: C.size_t(len(text))}
}

func clone(text *C.fairturns_Text) string {
	return string(unsafe.Slice((*byte)(unsafe.Pointer(text.data)), text.size))
}

func batchOf(summary *C.fairturns_Summary) Batch {
	return Batch{clone(&summary.name), uint32(summary.weight), int(summary.jobs), duration(summary.total_cost)}
}

// duration converts a cost back. A total may be more than a Duration holds, as may a cost that was
// rounded up, and those come back as the longest one.
func duration(ms C.int64_t) time.Duration {
	const longest = time.Duration(1<<63 - 1)
	if int64(ms) > longest.Milliseconds() {
		return longest
	}
	return time.Duration(ms) * time.Millisecond
}
