package lower

import (
	"regexp"
	"strings"

	"shortrec/src/golang/load"
)

var acceptComment = regexp.MustCompile(`^//[ \t]*shortrec:accept([ \t].*)?$`)

// Comments finds the //shortrec:accept comments in the given files.
func Comments(source *load.Program) (all []Comment) {
	w := &whole{Program: source}
	for _, file := range w.Files[:w.GivenCount] {
		for _, group := range file.Comments {
			for _, comment := range group.List {
				if match := acceptComment.FindStringSubmatch(comment.Text); match != nil {
					all = append(all, Comment{Position: w.position(comment.Slash), Reason: strings.TrimSpace(match[1])})
				}
			}
		}
	}
	return all
}
