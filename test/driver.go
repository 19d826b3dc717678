// Runs the converters that a script has had written. Each line of input is a struct's name and an
// old value as JSON. Each line of output is the new value as JSON, or else the error's text.
package main

import (
	"encoding/json"
	"fmt"
	"io"
	"log"
	"os"
	"reflect"
)

// The helpers add a file beside this one, whose init function sets these.
var (
	converters map[string]any           // by the struct's name
	inspect    = func(reflect.Value) {} // is given each result
)

func main() {
	in, out := json.NewDecoder(os.Stdin), json.NewEncoder(os.Stdout)
	for {
		var name string
		if err := in.Decode(&name); err == io.EOF {
			return
		}
		convert := reflect.ValueOf(converters[name])
		src := reflect.New(convert.Type().In(0).Elem())
		if err := in.Decode(src.Interface()); err != nil {
			log.Fatal(err)
		}
		got := convert.Call([]reflect.Value{src})
		inspect(got[0])
		if err, ok := got[1].Interface().(error); ok {
			fmt.Println(err)
		} else if err := out.Encode(got[0].Interface()); err != nil {
			log.Fatal(err)
		}
	}
}
