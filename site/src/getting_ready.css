/* These are pressed outdoors, often with one hand. */
.card > button { width: 100%; min-height: 3rem }
