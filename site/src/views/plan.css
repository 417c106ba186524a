/* The hint begins where the first step will. */
.no-steps { margin-block: 2px; padding: 1.5rem }
