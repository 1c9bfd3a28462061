/* A plan's name can be wider than a phone. */
.earlier { padding-block: 6px; white-space: normal; overflow-wrap: anywhere }
