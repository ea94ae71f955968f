.new-slip { border-radius: 3px; background: #fbf1d8 }
header { display: flex; align-items: center; justify-content: space-between; padding-bottom: 0.6rem; border-bottom: 4px double var(--ink) }
header :global(.slip-tile) { width: 6rem; height: auto }
h2.handwriting { margin: 0; font-size: 1.9rem }
.pair { display: grid; grid-template-columns: repeat(auto-fit, minmax(10rem, 1fr)); gap: 0.8rem }
.question { display: grid; grid-template-columns: 1fr auto auto; align-items: center; gap: 0 0.5rem; border-bottom: 1px solid var(--rule) }
.question > div { padding-block: 0.3rem; line-height: 1.25 }
.question label { display: flex; align-items: center; gap: 0.45rem; min-height: 3rem; padding-inline: 0.3rem; cursor: pointer }
.question small { display: block; color: var(--tone); font-weight: 600 }
