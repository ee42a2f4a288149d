expect string_literal("") == `""`
expect string_literal("a \"b\" \\ \{c\}") == `"a \"b\" \\ \{c\}"`
expect string_literal("£5\n") == `"\u{a3}5\u{a}"`
expect "\u{a3}5\u{a}" == "£5\n"
