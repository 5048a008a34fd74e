.fields { display: flex; align-items: center; gap: 0.4rem }
input { flex: 1; min-width: 6rem }
select { width: auto; min-width: 0; max-width: 9rem }
strong { overflow: hidden; margin-right: 0.4rem; text-overflow: ellipsis; white-space: nowrap }
.target { justify-content: space-between; gap: 1rem }
