package fairturns

import (
	"go/ast"
	"go/importer"
	"go/parser"
	"go/token"
	"go/types"
	"os/exec"
	"strings"
	"testing"
)

// C leaves junk in whatever it doesn't use, and Go's collector follows any pointer that Go holds or
// overwrites. So Go may only point to a C struct that has pointers, and never declare, make or copy
// one. A Str is the exception, since Go fills it in itself.
func TestGoHoldsNoCStructThatHasPointers(t *testing.T) {
	// These are the package's files as cgo rewrites them, with a Go type for each of C's.
	paths := must(exec.Command("go", "list", "-compiled", "-f", `{{join .CompiledGoFiles "\n"}}`).Output())
	places, files := token.NewFileSet(), []*ast.File{}
	for _, path := range strings.Split(strings.TrimSpace(string(paths)), "\n") {
		files = append(files, must(parser.ParseFile(places, path, nil, 0)))
	}
	info := &types.Info{Types: map[ast.Expr]types.TypeAndValue{}, Defs: map[*ast.Ident]types.Object{}}
	config := types.Config{Importer: importer.Default()}
	str := must(config.Check("fairturns", places, files, info)).Scope().Lookup("_Ctype_fairturns_Str").Type()

	check := func(node ast.Node, held types.Type) {
		name := types.TypeString(held, nil)
		if strings.Contains(name, "_Ctype_") && hasPointerField(held) && !types.Identical(held, str) {
			t.Errorf("%v: Go holds a %s", places.Position(node.Pos()), name)
		}
	}
	for name, object := range info.Defs {
		if variable, ok := object.(*types.Var); ok && !variable.IsField() {
			check(name, variable.Type())
		}
	}
	for expression, result := range info.Types {
		if _, ok := expression.(*ast.CompositeLit); ok {
			check(expression, result.Type)
		}
	}
}

func hasPointerField(held types.Type) bool {
	if fields, ok := held.Underlying().(*types.Struct); ok {
		for field := range fields.Fields() {
			if _, ok := field.Type().Underlying().(*types.Pointer); ok || hasPointerField(field.Type()) {
				return true
			}
		}
	}
	return false
}
