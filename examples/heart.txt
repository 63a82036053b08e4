+  +--+--+--+--+--+--+--+
|        |              |
+--+  +**+**+  +**+**+  +
|  |  *     *  *     *  |
+  +  +  +--+**+  +  +  +
|     *        |     *  |
+  +--+**+  +--+  +**+--+
|     |  *        *     |
+  +  +  +**+  +**+  +  +
|        |  *  *  |     |
+--+--+  +  +**+  +--+  +
|     |           |     |
+--+--+--+--+--+--+--+  +
