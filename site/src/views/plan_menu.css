/* A plan's name can be wider than a phone. */
.earlier { padding-block: 6px; white-space: normal; overflow-wrap: anywhere }

.kept { max-width: 16rem; margin: 0; padding: 4px 8px; font-size: 0.8rem; white-space: normal }
