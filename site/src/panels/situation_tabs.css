.situations { margin: 4px 0 12px }

.own { flex-wrap: nowrap; overflow-x: auto; scrollbar-width: thin }
.own :global([role="tab"]) { flex: none; white-space: nowrap }
.title { display: flex; align-items: center; gap: 6px; scroll-margin: 0 48px }
.name { max-width: 55vw; overflow: hidden; text-overflow: ellipsis }

@media (max-width: 600px) {
  .built-in { display: grid; grid-template-columns: repeat(3, auto); gap: 0 6px }
}
