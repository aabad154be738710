.pair { display: grid; grid-template-columns: 1fr 1fr; gap: 1rem }
footer .danger { margin-right: auto }
.channel { margin: 0 }
