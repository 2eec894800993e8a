package fairturns

import (
	"fmt"
	"os"
	"regexp"
	"strconv"
	"testing"
	"time"
)

// These compare the whole process's memory with README.md's table. Each needs a process of its own,
// so slow/memory.sh runs them one by one.

func numberAfter(label, path string) int {
	found := regexp.MustCompile(regexp.QuoteMeta(label) + `[\s|]*(\d+)`).FindSubmatch(must(os.ReadFile(path)))
	if found == nil {
		return 0
	}
	return must(strconv.Atoi(string(found[1])))
}

// expectMemory checks that this row is within a tenth of the most that the process has taken.
func expectMemory(t *testing.T, row string) {
	taken, stated := numberAfter("VmHWM:", "/proc/self/status")*1024/1_000_000, numberAfter(row, "../README.md")
	t.Logf("%s: %d MB", row, taken)
	if taken > stated*11/10 || taken < stated*9/10 {
		t.Errorf("README.md gives %d MB", stated)
	}
}

func longName(number int) string { return fmt.Sprintf("%036d", number) }

func queueAMillion(t *testing.T, farm *Scheduler, batches int) {
	if !*slow {
		t.Skip("slow/memory.sh runs this")
	}
	expect(t, farm.SetWeight(longName(0), 1), nil)
	for j := range 1_000_000 {
		expect(t, farm.SubmitTo(longName(0), longName(j%batches), longName(j), time.Second), nil)
	}
}

func TestMemoryOfOneBatch(t *testing.T) {
	farm := farmOf(t, nil)
	queueAMillion(t, farm, 1)
	expectMemory(t, "A million waiting jobs in one batch")
	for job, ok := farm.Next(); ok; job, ok = farm.Next() {
		expect(t, farm.Forget(job.ID), nil)
	}
	t.Logf("it now has %d MB", numberAfter("VmRSS:", "/proc/self/status")*1024/1_000_000)
	expectMemory(t, "After all of those are handed out and forgotten")
	queueAMillion(t, farm, 1)
	expectMemory(t, "With the next million then waiting")
}

func TestMemoryOfABatchForEachJob(t *testing.T) {
	queueAMillion(t, farmOf(t, nil), 1_000_000)
	expectMemory(t, "A million waiting jobs, with a batch for each")
}
