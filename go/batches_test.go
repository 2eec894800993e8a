package fairturns

import (
	"math"
	"testing"
	"time"
)

func TestABatchsLife(t *testing.T) {
	farm := farmOf(t, map[string]uint32{"ann": 1, "bob": 1})
	for _, id := range []string{"a1", "a2", "a3"} {
		expect(t, farm.SubmitTo("ann", "shot", id, time.Second), nil)
	}
	expect(t, next(farm), Job{"a1", "ann", time.Second, "shot"})
	expect(t, farm.SubmitTo("ann", "other", "a4", time.Second), nil)
	expect(t, farm.SubmitTo("bob", "shot", "b1", time.Second), nil)
	expectList(t, must(farm.CancelBatch("ann", "shot")), "a2", "a3")
	expectList(t, must(farm.CancelBatch("ann", "shot")))

	expect(t, farm.SetBatchWeight("ann", "shot", 5), nil)
	expect(t, farm.SubmitTo("ann", "shot", "a5", time.Second), ErrBatchCanceled)
	expect(t, farm.SubmitTo("ann", "shot", "a5", 0), ErrCost)
	expect(t, farm.SubmitTo("ann", "shot", "a1", time.Second), ErrAlreadySubmitted)
	expect(t, farm.SubmitTo("ann", "shot", "a2", time.Second), ErrAlreadyCanceled)

	expect(t, farm.ForgetBatch("ann", "other"), ErrStillWaiting)
	expect(t, farm.ForgetBatch("ann", "shot"), nil)
	expect(t, farm.SubmitTo("ann", "shot", "a5", time.Second), nil)
	expectList(t, must(farm.Batches("ann")), Batch{"other", 1, 1, time.Second}, Batch{"shot", 1, 1, time.Second})
	for _, id := range []string{"b1", "a4", "a5", ""} {
		expect(t, next(farm).ID, id)
	}
	expectList(t, must(farm.Batches("ann")))
}

func TestTheListOfBatches(t *testing.T) {
	const ms, longest = time.Millisecond, math.MaxInt64
	farm := farmOf(t, map[string]uint32{"ann": 1})
	expect(t, farm.SetBatchWeight("ann", "b", 7), nil)
	expect(t, farm.SetBatchWeight("ann", "unused", 2), nil)
	expect(t, farm.SubmitTo("ann", "b", "frame", 40*time.Second), nil)
	expect(t, farm.SubmitTo("ann", "b", "tile", 1500*time.Microsecond), nil)
	expect(t, farm.SubmitTo("ann", "Z", "z1", longest), nil)
	expect(t, farm.SubmitTo("ann", "Z", "z2", longest), nil)
	expect(t, farm.Submit("ann", "plain", time.Second), nil)
	plain, z := Batch{"", 1, 1, time.Second}, Batch{"Z", 1, 2, longest}
	expectList(t, must(farm.Batches("ann")), plain, z, Batch{"b", 7, 2, 40_002 * ms})
	expect(t, farm.Cancel("frame"), nil)
	expectList(t, must(farm.Batches("ann")), plain, z, Batch{"b", 7, 1, 2 * ms})
}

func TestBatchesAreListedInByteOrder(t *testing.T) {
	farm := farmOf(t, map[string]uint32{"ann": 1})
	for _, batch := range []string{"\U0001F3AC", "\uFF5E", "\u00E9", "z"} {
		expect(t, farm.SubmitTo("ann", batch, batch, time.Second), nil)
	}
	var names []string
	for _, batch := range must(farm.Batches("ann")) {
		names = append(names, batch.Name)
	}
	expectList(t, names, "z", "\u00E9", "\uFF5E", "\U0001F3AC")
}

func TestBadArgumentsLeaveTheBatchesAlone(t *testing.T) {
	const shot = "Zoë\x00🎬"
	farm := farmOf(t, map[string]uint32{"ann": 1})
	expect(t, farm.SubmitTo("ann", shot, "a", time.Second), nil)
	expect(t, farm.SetBatchWeight("ann", shot, 0), ErrWeight)
	for names, want := range map[[2]string]error{
		{"bob", shot}:   ErrUnknownCustomer,
		{"\xff", shot}:  ErrNotUTF8,
		{"ann", "\xff"}: ErrNotUTF8,
	} {
		customer, batch := names[0], names[1]
		expect(t, farm.SubmitTo(customer, batch, "b", time.Second), want)
		expect(t, farm.SetBatchWeight(customer, batch, 2), want)
		expect(t, refusal(farm.CancelBatch(customer, batch)), want)
		expect(t, farm.ForgetBatch(customer, batch), want)
	}
	expect(t, refusal(farm.Batches("bob")), ErrUnknownCustomer)
	expect(t, refusal(farm.Batches("\xff")), ErrNotUTF8)
	expectList(t, must(farm.Batches("ann")), Batch{shot, 1, 1, time.Second})
	expect(t, next(farm).Batch, shot)
}

func TestAMovedJobKeepsItsCost(t *testing.T) {
	farm := farmOf(t, map[string]uint32{"ann": 1})
	expect(t, farm.SetBatchWeight("ann", "rush", 5), nil)
	expect(t, farm.SubmitTo("ann", "shot", "a1", 10*time.Second), nil)
	expect(t, farm.SubmitTo("ann", "shot", "a2", 1500*time.Microsecond), nil)
	expect(t, farm.SubmitTo("ann", "shot", "a3", 30*time.Second), nil)
	expect(t, farm.Move("a3", ""), nil)
	for range 2 {
		expect(t, farm.Move("a2", "rush"), nil)
		expectList(t, must(farm.Batches("ann")),
			Batch{"", 1, 1, 30 * time.Second},
			Batch{"rush", 5, 1, 2 * time.Millisecond},
			Batch{"shot", 1, 1, 10 * time.Second})
	}
	expect(t, farm.ForgetBatch("ann", "rush"), ErrStillWaiting)
	expect(t, farm.Move("a2", "shot"), nil)
	expect(t, farm.ForgetBatch("ann", "rush"), nil)
}

func TestTheReasonsToRefuseAMove(t *testing.T) {
	const cost = 10 * time.Second
	farm := farmOf(t, map[string]uint32{"ann": 1, "bob": 1})
	for _, id := range []string{"a1", "a2", "a3"} {
		expect(t, farm.SubmitTo("ann", "shot", id, cost), nil)
	}
	expect(t, next(farm).ID, "a1")
	expect(t, farm.Cancel("a2"), nil)
	must(farm.CancelBatch("ann", "gone"))
	must(farm.CancelBatch("bob", "other"))

	expect(t, farm.Move("a1", "gone"), ErrTooLate)
	expect(t, farm.Move("a2", "gone"), ErrAlreadyCanceled)
	expect(t, farm.Move("a3", "gone"), ErrBatchCanceled)
	expect(t, farm.Move("a9", "gone"), ErrUnknownJob)
	expect(t, farm.Status("a9"), Unknown)
	expect(t, farm.Move("a9", "\xff"), ErrNotUTF8)
	expect(t, farm.Move("\xff", "gone"), ErrNotUTF8)

	expectList(t, must(farm.Batches("ann")), Batch{"shot", 1, 1, cost})
	expect(t, farm.Move("a3", "other"), nil)
	expect(t, next(farm), Job{"a3", "ann", cost, "other"})
}
