package fairturns_test

import (
	"fmt"
	"log"
	"time"

	"fairturns"
)

func check(err error) {
	if err != nil {
		log.Fatal(err)
	}
}

// This is the example in README.md.
func Example() {
	farm := fairturns.New()
	defer farm.Close()
	check(farm.SetWeight("studio", 4))
	check(farm.SetWeight("student", 1))

	for frame := range 10_000 {
		check(farm.Submit("studio", fmt.Sprint("frame-", frame), 40*time.Second))
	}
	check(farm.Submit("student", "preview", 20*time.Second))
	check(farm.Cancel("frame-1"))

	for range 4 { // Whenever a worker comes free, with the service's lock held:
		if job, ok := farm.Next(); ok {
			fmt.Println(job.ID)
		}
	}
	// Output:
	// frame-0
	// frame-2
	// preview
	// frame-3
}
