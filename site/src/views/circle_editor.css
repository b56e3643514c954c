/* The lines scroll, so that what they make stays in sight below them. */
textarea { max-height: 7.75rem }
