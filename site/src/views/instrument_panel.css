.setting { display: flex; justify-content: space-between; font-weight: 500 }
.lengths { display: grid; gap: 6px }
.kit { display: grid; grid-template-columns: 1fr 1fr; gap: 12px }
.kit input { width: 100% }
