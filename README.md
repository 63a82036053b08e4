# Endless Maze Mender

A library for C that mends a child's maze one row at a time, so that it can come out of a receipt
printer while it's still being drawn. It closes passages that would make loops, opens walls that
would seal a region off, and spares favorite walls where it can. The finished maze has exactly one
route between any two cells.

## Try it

    stet build --lib c mender.stet -o dist/c
    cc -O2 -iquote dist/c examples/receipt.c dist/c/libmender.a -o dist/receipt
    dist/receipt < examples/heart.txt

That prints a maze with a heart of favorite walls (`*`). A `.` is where a wall was opened, and a `#`
is a passage that was closed. The heart was drawn with no way in, so it lost one wall.

```
+  +--+--+--+--+--+--+--+
|        |              |
+--+  +**+**+  +**+**+  +
|  |  *     *  *     *  |
+  +  +  +--+**+  +  +  +
|     *        |  #  *  |
+  +--+**+  +--+  +**+. +
|     |  *        *     |
+  +  +  +**+  +**+  +  +
|  #     |  *  .  |  #  |
+--+--+  +  +**+  +--+  +
|     .           .     |
+--+--+--+--+--+--+--+  +
```

The changes are listed on standard error:

```
row 3: closed the passage right of cell 6
row 3: opened the wall below cell 8
row 5: closed the passage right of cell 1
row 5: opened the favorite wall right of cell 5
row 5: closed the passage right of cell 7
row 6: opened the wall right of cell 2
row 6: opened the wall right of cell 6
```

You can also run `dist/receipt` and type a maze of your own. Each row prints once you've entered
the line after it, and Ctrl-D makes the row that you've just drawn the last.
