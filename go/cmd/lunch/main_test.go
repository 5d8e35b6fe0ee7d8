package main

import (
	_ "embed"
	"strings"
	"testing"
)

//go:embed testdata/receipts.txt
var receipts string

func TestReceipts(t *testing.T) {
	var out strings.Builder
	if err := run(&out); err != nil {
		t.Fatal(err)
	}
	if out.String() != receipts {
		t.Errorf("the output differs from testdata/receipts.txt:\n%s", out.String())
	}
}
