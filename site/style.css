@import "stet/look";

@palette { color: #b8402a; gray: warm }

/* Each loop is pinched with its own color of twine. A rope has room for ten loops. */
.twine-0 { --twine: #e0492f; }
.twine-1 { --twine: #1f86d6; }
.twine-2 { --twine: #e59a00; }
.twine-3 { --twine: #219a5b; }
.twine-4 { --twine: #9657d9; }
.twine-5 { --twine: #e2559c; }
.twine-6 { --twine: #0aa5ae; }
.twine-7 { --twine: #86a014; }
.twine-8 { --twine: #5b68ea; }
.twine-9 { --twine: #b0703c; }

@media (prefers-reduced-motion: reduce) {
  *, ::before, ::after { animation: none !important; transition: none !important; }
}
