@media screen {
  .printout { display: none }
}

.printout > :global(.sheet) { padding: 0; background: none; box-shadow: none }
.printout > :global(.sheet + .sheet) { break-before: page }
