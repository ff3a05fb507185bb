/* A long reason is cut to two lines. It can't widen the list, or take the names' share of it. */
.why {
  display: -webkit-box;
  -webkit-box-orient: vertical;
  -webkit-line-clamp: 2;
  max-width: 22rem;
  overflow: hidden;
  overflow-wrap: anywhere;
}
