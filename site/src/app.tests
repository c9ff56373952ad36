import test_tabs { css, open_tab }

with test_tabs

test "the page draws all nine strokes" { expect open_tab("/").count(css("svg.stroke")) == 9 }
