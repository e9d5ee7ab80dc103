.opener { display: grid; gap: 0; width: 100%; height: auto; text-align: start; }
.snippet { overflow: hidden; color: var(--faded); font-weight: 400; text-overflow: ellipsis; white-space: nowrap; }
.sender { display: flex; align-items: center; gap: 0.5rem; white-space: nowrap; }
time { white-space: nowrap; }
