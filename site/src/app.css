.page { max-width: 1480px; margin-inline: auto; padding: 0 20px 48px }

.masthead { display: flex; flex-wrap: wrap; align-items: center; gap: 4px 32px; padding-block: 12px }
.masthead h1 { margin: 0; font-size: 1.7rem; letter-spacing: -0.01em }
.masthead :global([role="tablist"]) { margin: 0; border: 0; box-shadow: none }

.readings { display: grid; grid-template-columns: minmax(0, 1fr) var(--gutter-width) minmax(0, 1fr) }
.desk { display: grid; grid-template-columns: minmax(0, 1fr) 300px; gap: 20px; padding: 0 }
.history { display: flex; gap: 2px; margin-left: auto }
