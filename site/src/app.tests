import test_tabs { css, open_tab }

with test_tabs

test "the page opens on the valley" { expect open_tab("/").is_visible(css("canvas")) }
