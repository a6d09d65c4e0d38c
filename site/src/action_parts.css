/* A table pulls a cell's first badge to the left, which would cover the date before it. */
.badge { margin-inline: 0 }
