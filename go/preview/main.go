// Preview shows a student's preview getting its turn among a studio's ten thousand frames.
package main

import (
	"fmt"
	"log"
	"time"

	"fairturns"
)

func main() {
	farm := fairturns.New()
	defer farm.Close()

	// The studio has agreed on four times the student's share.
	check(farm.SetWeight("studio", 4))
	check(farm.SetWeight("student", 1))

	// Each job has a customer, an id, and an estimate of how long it will take.
	for frame := range 10_000 {
		check(farm.Submit("studio", fmt.Sprint("frame-", frame), 40*time.Second))
	}
	check(farm.Submit("student", "preview", 20*time.Second))
	check(farm.Cancel("frame-1"))

	// Four workers come free, one after another, and each asks for a job.
	for range 4 {
		if job, ok := farm.Next(); ok {
			fmt.Println(job.ID, "for the", job.Customer)
		}
	}
}

func check(err error) {
	if err != nil {
		log.Fatal(err)
	}
}
