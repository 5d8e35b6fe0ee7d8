// Package mealshares works out who owes what on a shared food order. It keeps no state and moves no
// money, and any number of goroutines may call it at once.
package mealshares

// #cgo LDFLAGS: ${SRCDIR}/lib/libmealshares.a
// #include <stdlib.h>
// #include "lib/mealshares.h"
import "C"

import (
	"bytes"
	"embed"
	"encoding/json"
	"errors"
	"fmt"
	"runtime"
	"slices"
	"unicode/utf8"
	"unsafe"
)

// Go doesn't follow cgo's paths into lib/, but it does keep track of embedded files. So this has
// `go mod vendor` copy them, and the build cache notice when they change. The linker leaves them
// out of the program.
//
//go:embed lib
var _ embed.FS

// Refusal is the error for a request that's at fault. Any other error is the library's own.
type Refusal struct {
	// Reason is a fixed code, such as "unknown_diner". README.md lists them.
	Reason string `json:"reason"`
	// Subject is the id, the name or the path of what's at fault.
	Subject string `json:"subject"`
	Message string `json:"message"`
}

func (r *Refusal) Error() string { return "mealshares: " + r.Message }

// Checkout works out what to charge each diner and their employer when the order is placed.
func Checkout(order Order) (Statement, error) {
	answer, err := ask(checkout, map[string]any{"order": order})
	answer.Statement.addSubstitutes(nil)
	return answer.Statement, err
}

// Settle works out the final receipts, and what to refund. It takes the order that Checkout was
// given, a report on every dish, and the charges of every diner for whom anything was paid, with
// their seals.
func Settle(order Order, delivered []Delivered, charges []Charge) (Settlement, error) {
	return SettleWithConcessions(order, delivered, charges, nil)
}

// SettleWithConcessions is Settle for an order on which support has given money back. It takes all
// of the order's concessions each time, including those that have been refunded, and takes each
// from what the earlier ones left. One that's left out shows as excess.
func SettleWithConcessions(order Order, delivered []Delivered, charges []Charge, concessions []Concession) (Settlement, error) {
	answer, err := ask(settle, struct {
		Order       Order        `json:"order"`
		Delivered   []Delivered  `json:"delivered,omitempty"`
		Charges     []Charge     `json:"charges,omitempty"`
		Concessions []Concession `json:"concessions,omitempty"`
	}{order, delivered, charges, concessions})
	answer.Settlement.addSubstitutes(delivered)
	return answer.Settlement, err
}

// addSubstitutes fills in what the library leaves out of its reply, where it would be repeated for
// everyone who shares a dish.
func (s Statement) addSubstitutes(delivered []Delivered) {
	substitutes := make(map[ID][]Substitute)
	for _, report := range delivered {
		substitutes[report.Dish] = slices.Clip(slices.Clone(report.Substitutes))
	}
	for _, receipt := range s.Receipts {
		for _, line := range receipt.Lines {
			if line.Dish == nil {
				continue
			}
			line.Dish.Substitutes = substitutes[line.Dish.ID]
			if line.Dish.Substitutes == nil {
				// A caller that writes a receipt as JSON gets [], and not null.
				line.Dish.Substitutes = []Substitute{}
			}
		}
	}
}

// MarshalText refuses invalid UTF-8, which encoding/json would silently turn into another id.
func (id ID) MarshalText() ([]byte, error) {
	if !utf8.ValidString(string(id)) {
		message := fmt.Sprintf("the id %q isn't UTF-8", string(id))
		return nil, &Refusal{Reason: "invalid_value", Subject: string(id), Message: message}
	}
	return []byte(id), nil
}

type reply struct {
	Statement  Statement  `json:"statement"`
	Settlement Settlement `json:"settlement"`
	Refusal    *Refusal   `json:"refusal"`
}

func ask(function export, request any) (reply, error) {
	input, err := json.Marshal(request)
	if err != nil {
		return reply{}, err
	}
	output, err := call(function, input)
	if err != nil {
		return reply{}, err
	}

	// A field that was renamed in the library would otherwise be read as an amount of zero.
	decoder := json.NewDecoder(bytes.NewReader(output))
	decoder.DisallowUnknownFields()
	var answer reply
	if err := decoder.Decode(&answer); err != nil {
		return reply{}, fmt.Errorf("mealshares: reading the library's reply: %w", err)
	}
	if answer.Refusal != nil {
		return reply{}, answer.Refusal
	}
	return answer, nil
}

// An export reports whether the call returned.
type export func(*C.mealshares_Heap, C.mealshares_Bytes, *C.mealshares_Text) bool

func checkout(heap *C.mealshares_Heap, input C.mealshares_Bytes, output *C.mealshares_Text) bool {
	return C.mealshares_try_checkout(heap, input, output) == C.mealshares_RETURNED
}

func settle(heap *C.mealshares_Heap, input C.mealshares_Bytes, output *C.mealshares_Text) bool {
	return C.mealshares_try_settle(heap, input, output) == C.mealshares_RETURNED
}

func call(function export, input []byte) ([]byte, error) {
	// The reason that a call stopped is kept with its thread.
	runtime.LockOSThread()
	defer runtime.UnlockOSThread()

	// The library keeps pointers to its heap, so that can't be in Go's memory.
	heap := (*C.mealshares_Heap)(C.calloc(1, C.sizeof_mealshares_Heap))
	if heap == nil {
		return nil, errors.New("mealshares: out of memory")
	}
	defer C.free(unsafe.Pointer(heap))
	defer C.mealshares_free_heap(heap)

	request := C.mealshares_Bytes{data: (*C.uint8_t)(unsafe.SliceData(input)), size: C.size_t(len(input))}
	var output C.mealshares_Text
	if !function(heap, request, &output) {
		return nil, errors.New("mealshares: the call stopped: " + C.GoString(C.mealshares_stopped()))
	}
	return bytes.Clone(unsafe.Slice((*byte)(unsafe.Pointer(output.data)), output.size)), nil
}
