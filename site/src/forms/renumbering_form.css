.particulars { display: flex; flex-wrap: wrap; align-items: start; gap: 0.75rem; }
.particulars > label { flex: 1 1 18rem; }

.doors { --picture-size: 3.75rem; display: grid; grid-template-columns: repeat(auto-fill, minmax(4.75rem, 1fr)); gap: 0.6rem 0; margin: 0; padding: 0; list-style: none; }
.doors li { display: grid; justify-items: center; margin: 0; }
.doors input { width: 3.5rem; text-align: center; font-weight: 600; }
.absent span { opacity: 0.3; }
