+  +--+
|     |
+--+  +
|     |
+  +--+
|  |  |
+--+--+
undo
|     |
+--+  +
