.fields { display: flex; align-items: center; gap: 0.4rem }
input { flex: 1; min-width: 6rem }
select { width: auto; min-width: 0; max-width: 9rem }
strong { overflow: hidden; margin-right: 0.4rem; text-overflow: ellipsis; white-space: nowrap }
.target { justify-content: space-between; gap: 1rem }

/* Its width is fixed, so that the open menu stays put as steps are ticked. */
.call-off-menu { flex: 0 0 38%; justify-content: space-between; min-width: 0 }
.call-off-menu span { overflow: hidden; text-overflow: ellipsis; white-space: nowrap }
.pick { flex: 1; margin-right: 0.5rem }

@container (max-width: 32rem) {
  .of-step { display: grid; grid-template-columns: 1fr 1fr 5.5rem auto }
  .of-step input { grid-column: span 3 }
  .of-step select { width: 100%; max-width: none }
  .of-step .delete { grid-area: 1 / 4 }
  .arrow-menu { grid-column: span 2 }
  .of-arrow:has(.call-off-menu) { display: grid; grid-template-columns: minmax(0, 1fr) 7rem auto }
  .of-arrow .delete { grid-area: 1 / 3 }
  .call-off-menu { grid-column: span 3 }
}
