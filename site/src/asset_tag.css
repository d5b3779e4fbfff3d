/* A line that runs right to left is cut on its left. The bdi keeps the characters in order. */
.tag {
  display: block;
  overflow: hidden;
  direction: rtl;
  font-family: var(--font-tags);
  text-align: left;
  text-overflow: ellipsis;
  white-space: nowrap;
}
