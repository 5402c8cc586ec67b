.situations { margin: 4px 0 12px }

@media (max-width: 600px) {
  .built-in { display: grid; grid-template-columns: repeat(3, auto); gap: 0 6px }
}
