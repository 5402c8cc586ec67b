.help { width: 44rem; max-width: 94vw }
.topics { display: grid; grid-template-columns: repeat(auto-fit, minmax(16rem, 1fr)); gap: 16px 28px }
h2, h3, p { margin: 0 }
h2 { font-size: 1.5rem }
h3 { font-size: 1rem }
