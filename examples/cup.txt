+  +--+--+
|        |
+  +--+  +
|  *  *  |
+  +  +  +
|  *  *  |
+  +**+--+
|        |
+--+--+  +
