package mealshares

import (
	"io/fs"
	"os"
	"os/exec"
	"path/filepath"
	"strings"
	"testing"
)

// goIn runs the go command in a folder, with no network, and returns what it printed.
func goIn(t *testing.T, folder string, args ...string) string {
	t.Helper()
	var problems strings.Builder
	command := exec.Command("go", args...)
	command.Dir = folder
	command.Env = append(command.Environ(), "GOPROXY=off", "GOWORK=off")
	command.Stderr = &problems
	output, err := command.Output()
	if err != nil {
		t.Fatalf("go %s: %v\n%s", strings.Join(args, " "), err, &problems)
	}
	return string(output)
}

// readmeExamples returns the Go in README.md. The first is a program, and each of the others goes at
// the end of its main.
func readmeExamples(t *testing.T) (examples []string) {
	t.Helper()
	readme, err := os.ReadFile("../README.md")
	must(t, err)
	for _, rest := range strings.Split(string(readme), "```go\n")[1:] {
		example, _, _ := strings.Cut(rest, "```")
		examples = append(examples, example)
	}
	return examples
}

// vendoredService makes a module of a program, and returns its folder. It vendors a copy of this
// package, which is then removed.
func vendoredService(t *testing.T, program string) string {
	t.Helper()
	service, library := t.TempDir(), t.TempDir()
	must(t, os.CopyFS(library, os.DirFS(".")))
	must(t, os.WriteFile(filepath.Join(service, "main.go"), []byte(program), 0o644))
	goIn(t, service, "mod", "init", "service")
	goIn(t, service, "mod", "edit", "-require", "mealshares@v0.0.0", "-replace", "mealshares="+library)
	goIn(t, service, "mod", "vendor")
	must(t, os.RemoveAll(library))
	return service
}

func TestAServiceBuildsFromItsVendoredCopyAlone(t *testing.T) {
	expect(t, goIn(t, vendoredService(t, readmeExamples(t)[0]), "run", "-mod=vendor", "."),
		"ann {Personal:300 Employer:900}\nbo {Personal:0 Employer:0}\n")
}

// An example's comments are what it prints.
func TestTheConcessionExamplesRunAsShown(t *testing.T) {
	examples := readmeExamples(t)
	expect(t, len(examples), 3)
	for _, example := range examples[1:] {
		program := strings.TrimSuffix(examples[0], "}\n") + example + "}\n"
		var shown string
		for line := range strings.Lines(program) {
			if printed, ok := strings.CutPrefix(strings.TrimLeft(line, "\t"), "// "); ok {
				shown += printed
			}
		}
		expect(t, goIn(t, vendoredService(t, program), "run", "-mod=vendor", "."), shown)
	}
}

// A file that this machine's build can do without may be needed on another, or with other flags.
func TestVendoringKeepsEveryFileOfTheLibrary(t *testing.T) {
	vendored := filepath.Join(vendoredService(t, readmeExamples(t)[0]), "vendor", "mealshares")
	must(t, filepath.WalkDir("lib", func(path string, _ fs.DirEntry, err error) error {
		if _, err := os.Stat(filepath.Join(vendored, path)); err != nil {
			t.Errorf("%s isn't vendored", path)
		}
		return err
	}))
}
