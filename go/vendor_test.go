package mealshares

import (
	"io/fs"
	"os"
	"os/exec"
	"path/filepath"
	"strings"
	"testing"
)

// goIn runs the go command in a folder, with no network, and returns what it printed.
func goIn(t *testing.T, folder string, args ...string) string {
	t.Helper()
	var problems strings.Builder
	command := exec.Command("go", args...)
	command.Dir = folder
	command.Env = append(command.Environ(), "GOPROXY=off", "GOWORK=off")
	command.Stderr = &problems
	output, err := command.Output()
	if err != nil {
		t.Fatalf("go %s: %v\n%s", strings.Join(args, " "), err, &problems)
	}
	return string(output)
}

// vendoredService makes a module of README.md's first example, and returns its folder. It vendors
// a copy of this package, which is then removed.
func vendoredService(t *testing.T) string {
	t.Helper()
	readme, err := os.ReadFile("../README.md")
	must(t, err)
	_, rest, _ := strings.Cut(string(readme), "```go\n")
	example, _, _ := strings.Cut(rest, "```")

	service, library := t.TempDir(), t.TempDir()
	must(t, os.CopyFS(library, os.DirFS(".")))
	must(t, os.WriteFile(filepath.Join(service, "main.go"), []byte(example), 0o644))
	goIn(t, service, "mod", "init", "service")
	goIn(t, service, "mod", "edit", "-require", "mealshares@v0.0.0", "-replace", "mealshares="+library)
	goIn(t, service, "mod", "vendor")
	must(t, os.RemoveAll(library))
	return service
}

func TestAServiceBuildsFromItsVendoredCopyAlone(t *testing.T) {
	expect(t, goIn(t, vendoredService(t), "run", "-mod=vendor", "."),
		"ann {Personal:300 Employer:900}\nbo {Personal:0 Employer:0}\n")
}

// A file that this machine's build can do without may be needed on another, or with other flags.
func TestVendoringKeepsEveryFileOfTheLibrary(t *testing.T) {
	vendored := filepath.Join(vendoredService(t), "vendor", "mealshares")
	must(t, filepath.WalkDir("lib", func(path string, _ fs.DirEntry, err error) error {
		if _, err := os.Stat(filepath.Join(vendored, path)); err != nil {
			t.Errorf("%s isn't vendored", path)
		}
		return err
	}))
}
