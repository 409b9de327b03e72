import test_tabs { css, open_tab }

with test_tabs

test "the first visit shows the example" { expect open_tab("/").count(css(".bank")) == 8 }
