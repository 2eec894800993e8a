package fairturns

import (
	"math"
	"testing"
	"time"
)

func TestAJobsLife(t *testing.T) {
	farm := farmOf(t, map[string]uint32{"ann": 1})
	expect(t, farm.Status("a"), Unknown)
	expect(t, farm.Submit("ann", "a", time.Minute), nil)
	expect(t, farm.Status("a"), Waiting)
	expect(t, farm.Forget("a"), ErrStillWaiting)
	expect(t, next(farm), Job{"a", "ann", time.Minute, ""})
	expect(t, farm.Status("a"), HandedOut)
	expect(t, farm.Cancel("a"), ErrTooLate)
	expect(t, farm.Submit("ann", "a", time.Minute), ErrAlreadySubmitted)
	expect(t, farm.Forget("a"), nil)
	expect(t, farm.Status("a"), Unknown)

	expect(t, farm.Submit("ann", "b", time.Minute), nil)
	expect(t, farm.Cancel("b"), nil)
	expect(t, farm.Status("b"), Canceled)
	expect(t, farm.Submit("ann", "b", time.Minute), ErrAlreadyCanceled)
	_, ok := farm.Next()
	expect(t, ok, false)
}

func TestBadArgumentsLeaveTheQueuesAlone(t *testing.T) {
	farm := farmOf(t, map[string]uint32{"ann": 1})
	expect(t, farm.Submit("ann", "a", time.Second), nil)
	expect(t, farm.SetWeight("ann", 0), ErrWeight)
	expect(t, farm.Submit("bob", "b", time.Second), ErrUnknownCustomer)
	expect(t, farm.Submit("ann", "b", 0), ErrCost)
	expect(t, farm.Submit("ann", "b", math.MinInt64), ErrCost)
	for _, bad := range []string{"\xff", "\xed\xa0\x80", "\xc0\x80"} {
		expect(t, farm.SetWeight(bad, 1), ErrNotUTF8)
		expect(t, farm.Submit(bad, "b", time.Second), ErrNotUTF8)
		expect(t, farm.Submit("ann", bad, time.Second), ErrNotUTF8)
		expect(t, farm.Cancel(bad), ErrNotUTF8)
		expect(t, farm.Forget(bad), ErrNotUTF8)
		expect(t, farm.Status(bad), Unknown)
	}
	expect(t, next(farm).ID, "a")
	expect(t, next(farm), Job{})
}

func TestOddNamesAndExtremeNumbers(t *testing.T) {
	farm := farmOf(t, map[string]uint32{"": 1, "Zoë\x00🎬": math.MaxUint32})
	expect(t, farm.Submit("", "", math.MaxInt64), nil)
	expect(t, farm.Submit("Zoë\x00🎬", "\x00", math.MaxInt64), nil)
	expect(t, next(farm), Job{"\x00", "Zoë\x00🎬", math.MaxInt64, ""})
	expect(t, next(farm), Job{"", "", math.MaxInt64, ""})
}

func TestCostsAreRoundedUp(t *testing.T) {
	const ms = time.Millisecond
	for cost, charged := range map[time.Duration]time.Duration{1: ms, ms: ms, ms + 1: 2 * ms} {
		farm := farmOf(t, map[string]uint32{"ann": 1})
		expect(t, farm.Submit("ann", "a", cost), nil)
		expect(t, next(farm).Cost, charged)
	}
}

func TestMisusePanics(t *testing.T) {
	farm := farmOf(t, nil)
	farm.inCall.Store(true) // This is how it is while another goroutine's call runs.
	expect(t, panicOf(func() { farm.Next() }) != nil, true)
	farm.inCall.Store(false)

	farm.Close()
	expect(t, panicOf(func() { farm.Next() }) != nil, true)
	expect(t, panicOf(farm.Close), nil)
}

func TestRunningOutOfMemoryPanics(t *testing.T) {
	farm := farmOf(t, map[string]uint32{"ann": 1})
	farm.heap.limit = 1 << 20
	expect(t, panicOf(func() { farm.Submit("ann", string(make([]byte, 2<<20)), 1) }) != nil, true)
	expect(t, panicOf(func() { farm.Next() }), "fairturns: the queues were lost in an earlier call")
}

func TestWhichReasonARefusalGivesWhenThereAreSeveral(t *testing.T) {
	farm := farmOf(t, map[string]uint32{"ann": 1})
	expect(t, farm.Submit("ann", "a", time.Second), nil)
	expect(t, farm.SubmitTo("bob", "\xff", "a", 0), ErrNotUTF8)
	expect(t, farm.SubmitTo("bob", "shot", "a", 0), ErrCost)
	expect(t, farm.SubmitTo("bob", "shot", "a", time.Second), ErrUnknownCustomer)
	expect(t, farm.SetBatchWeight("bob", "shot", 0), ErrWeight)
}

func TestAJobOutlivesItsSchedulerWhichSharesNothingWithAnother(t *testing.T) {
	first, second := farmOf(t, map[string]uint32{"ann": 1}), farmOf(t, map[string]uint32{"ann": 1})
	expect(t, first.SubmitTo("ann", "shot", "a1", time.Second), nil)
	expect(t, second.SubmitTo("ann", "shot", "a1", time.Second), nil)
	job := next(first)
	first.Close()
	expect(t, job, Job{"a1", "ann", time.Second, "shot"})
	expect(t, second.Status("a1"), Waiting)
	expect(t, next(second), job)
}
