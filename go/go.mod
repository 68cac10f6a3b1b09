module citationpatrol

go 1.24
