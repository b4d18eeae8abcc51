== The lighthouse ==

+----------------------------------+
| [1.1] A storm. The lamp is out.  |
|                                  |
| MARA:                            |
| .-----------------.              |
| | Who's up there? |              |
| '-----------------'              |
+----------------------------------+

+----------------------------------+
| [1.2] The top of the stairs.     |
|                                  |
| +------------------------------+ |
| | [1.3, inset of 1.2] A wet    | |
| | footprint                    | |
| +------------------------------+ |
+----------------------------------+

+----------------------------------+
| [1.4] The lamp room.             |
|                                  |
| OLD TOM:                         |
| .----------.                     |
| | Only me. |                     |
| '----------'                     |
+----------------------------------+

+----------------------------------+
| [1.5] Tom strikes a match.       |
+----------------------------------+

+----------------------------------+
| [1.6] The lamp blazes.           |
|                                  |
| .------------------------------. |
| | The boats all came home that | |
| | night.                       | |
| '------------------------------' |
+----------------------------------+
