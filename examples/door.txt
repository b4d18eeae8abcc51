+--------------------+ +--------------------+
| 1. A knock.        | | 2. Bo, wet through |
|                .--------------.           |
|       ANA <----| Who's there? |           |
|                '--------------'           |
+--------------------+ +--------------------+
