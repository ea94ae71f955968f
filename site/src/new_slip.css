.new-slip { border-radius: 3px; background: #fbf1d8 }
header { display: flex; align-items: center; justify-content: space-between; padding-bottom: 0.6rem; border-bottom: 4px double var(--ink) }
header :global(.slip-tile) { width: 6rem; height: auto }
h2.handwriting { margin: 0; font-size: 1.9rem }
.pair { display: grid; grid-template-columns: repeat(auto-fit, minmax(10rem, 1fr)); gap: 0.8rem }
fieldset label { align-items: center }
