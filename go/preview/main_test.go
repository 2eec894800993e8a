package main

import (
	"os"
	"os/exec"
	"strings"
	"testing"
)

const output = `frame-0 for the studio
frame-2 for the studio
preview for the student
frame-3 for the studio
`

func TestThePreviewGoesThird(t *testing.T) {
	printed, err := exec.Command("go", "run", ".").CombinedOutput()
	if err != nil || string(printed) != output {
		t.Errorf("got %q, %v", printed, err)
	}
}

func TestTheREADMEShowsThisProgramAndItsOutput(t *testing.T) {
	readme := read(t, "../../README.md")
	for _, block := range []string{"```go\n" + read(t, "main.go") + "```", "```text\n" + output + "```"} {
		if !strings.Contains(readme, block) {
			t.Errorf("README.md doesn't have this:\n%s", block)
		}
	}
}

func read(t *testing.T, path string) string {
	contents, err := os.ReadFile(path)
	if err != nil {
		t.Fatal(err)
	}
	return string(contents)
}
