== The lighthouse ==
+------------------------------+ +-----------------------------+
| 1. A storm. The lamp is out. | | 2. The top of the stairs.   |
|                              | |                             |
|                            .-----------------.               |
|              MARA <--------| Who's up there? | +-----------+ |
|                            '-----------------' | 3. A wet  | |
|                              | |               | footprint | |
|                              | |               +-----------+ |
+------------------------------+ +-----------------------------+

+------------------------------+ +-----------------------------+
| 4. The lamp room.            | | 5. The lamp blazes.         |
|   .----------.               | |                             |
|  ( Only me.   )              | |   .--------------------.    |
|   '----------'               | |   | The boats all came |    |
|        \                     | |   | home that night.   |    |
|        OLD TOM               | |   '--------------------'    |
+------------------------------+ |                             |
+------------------------------+ |                             |
| 6. Tom strikes a match.      | |                             |
+------------------------------+ +-----------------------------+
